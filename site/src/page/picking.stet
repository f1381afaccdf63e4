// Which bird the viewer means. That goes by the picture, and not by where the birds stand.
import shading { Vec2 }
import ../forest/forest { Forest }
import ../picture/birds { Figure }

// A bird's number, and the point on the stage where it's seen.
pub data Target { number: Int, point: Vec2 }

// The birds that are drawn. `blend` and `followed` are as in a picture's Viewing.
pub fn targets_in(forest: Forest, blend: F32, followed: Int?) -> List<Target> {
  marked = followed.map(number => Figure.of(forest.birds[number], blend, none))
  var targets = List<Target>()
  for number, bird in forest.birds {
    figure = Figure.of(bird, blend, none)
    if bird.is_alive() and (figure.pose != :peeking or figure.peeks_out(marked)) {
      targets.push(Target { number, point: figure.middle() })
    }
  }

  targets
}

pub fn nearest(targets: [Target], point: Vec2) -> Int {
  target = targets.min_by(other => (other.point - point).length())
  target?.number else panic("some birds show, even when all of them hide")
}

// The nearest bird to `start` that's within 45 degrees of `way`, which is along an axis. Distance
// is measured as on a street grid, since steps toward a bird then never lead away from it.
pub fn next_along(targets: [Target], start: Vec2, followed: Int?, way: Vec2) -> Int? {
  ahead = targets.filter(target => {
    offset = target.point - start
    target.number != followed and offset.dot(way) >= offset.cross(way).abs()
  })

  ahead.min_by(target => street_length(target.point - start))?.number
}

fn street_length(offset: Vec2) -> F32 { offset.x.abs() + offset.y.abs() }
