// Which bird the viewer means. That goes by the picture, and not by where the birds stand.
import shading { Vec2 }
import ../forest/forest { Forest, Slot }
import ../picture/birds { Figure }

// A bird, and the point on the stage where it's seen.
pub data Target { slot: Slot, point: Vec2 }

// The birds that are drawn. `blend` and `followed` are as in a picture's Viewing.
pub fn targets_in(forest: Forest, blend: F32, followed: Slot?) -> List<Target> {
  marked = followed.map(slot => Figure.of(forest.birds[slot], blend, none))
  var targets = List<Target>()
  for bird in forest.birds {
    figure = Figure.of(bird, blend, none)
    if bird.is_alive() and (figure.pose != :peeking or figure.peeks_out(marked)) {
      targets.push(Target { slot: bird.slot, point: figure.middle() })
    }
  }

  targets
}

pub fn nearest(targets: [Target], point: Vec2) -> Slot {
  target = targets.min_by(other => (other.point - point).length())
  target?.slot else panic("some birds show, even when all of them hide")
}

// The nearest bird to `start` that's within 45 degrees of `way`, which is along an axis. Distance
// is measured as on a street grid, since steps toward a bird then never lead away from it.
pub fn next_along(targets: [Target], start: Vec2, followed: Slot?, way: Vec2) -> Slot? {
  ahead = targets.filter(target => {
    offset = target.point - start
    target.slot != followed and offset.dot(way) >= offset.cross(way).abs()
  })

  ahead.min_by(target => street_length(target.point - start))?.slot
}

fn street_length(offset: Vec2) -> F32 { offset.x.abs() + offset.y.abs() }
