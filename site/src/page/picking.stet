// Which bird the viewer means. That goes by the picture, and not by where the birds stand.
import shading { Vec2 }
import ../forest/forest { Forest }
import ../picture/birds { Figure }

// A bird's number, and the point on the stage where it's seen.
pub data Target { number: Int, point: Vec2 }

// The birds that are drawn. `blend` and `followed` are as in a picture's Viewing.
pub fn targets_in(forest: Forest, blend: F32, followed: Int) -> List<Target> {
  figures = forest.birds.map(bird => Figure.of(bird, blend, none))
  var targets = List<Target>()
  for number, figure in figures {
    if figure.pose != :peeking or figure.peeks_out(figures[followed]) {
      targets.push(Target { number, point: figure.middle() })
    }
  }

  targets
}

pub fn nearest(targets: [Target], point: Vec2) -> Int {
  target = targets.min_by(other => (other.point - point).length())
  target?.number else panic("the followed bird is always drawn")
}

// The nearest other bird within 45 degrees of `way`, which is along an axis. Distance is measured
// as on a street grid, since steps toward a bird then never lead away from it.
pub fn next_along(targets: [Target], from: Int, way: Vec2) -> Int? {
  start = targets.first_where(target => target.number == from)?.point
    else panic("the followed bird is always drawn")
  ahead = targets.filter(target => {
    offset = target.point - start
    target.number != from and offset.dot(way) >= offset.cross(way).abs()
  })

  ahead.min_by(target => street_length(target.point - start))?.number
}

fn street_length(offset: Vec2) -> F32 { offset.x.abs() + offset.y.abs() }
