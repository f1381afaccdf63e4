// A flock is a place that drifts through the wood, and that its birds feed around.
import math { tau }
import random { Rng }
import shading { Vec2, direction, smoothstep }
import ../rules/species { Species }
import ../rules/ticks { tick_seconds }
import ./ground { between }

pub const flock_size = 200
pub const flock_radius: F32 = 30
const drift_speed: F32 = 1.1
const margin: F32 = 30

// Turning by this much each time spreads things evenly around a circle.
const golden_angle: F32 = 2.39996

pub data Flock { at: Vec2, heading: F32 }

// The species of each of a flock's birds, by its position in the flock.
pub table species_of_member(member: Int) -> Species {
  0..=2  => :drongo
  3..=5  => :shrike
  6..=17 => :tit
  else   => if member % 4 < 2 { :babbler } else { :warbler }
}

// A bird's usual place, measured from the middle of its flock. The places spiral inward as a
// sunflower's seeds do, which puts the sentinels around the edge.
pub fn spot_of_member(member: Int) -> Vec2 {
  direction(F32(member) * golden_angle)
    * ((1 - F32(member) / F32(flock_size)).pow(0.58) * flock_radius)
}

pub fn gather(count: Size, edit rng: Rng) -> List<Flock> {
  var places = List<Vec2>()
  for _ in 0..count { places.push(ground.roomy_place(edit rng, places, margin)) }
  var flocks = places.map(at => Flock { at, heading: between(edit rng, 0, tau) })

  // They drift for a while first, so that they begin with room between them.
  for _ in 0..1500 { drift(edit flocks, edit rng) }
  flocks
}

// Each flock wanders for a tick, and edges away from the others and from the wood's rim.
pub fn drift(edit flocks: List<Flock>, edit rng: Rng) {
  places = flocks.map(flock => flock.at)
  for edit flock in flocks {
    inward = ground.keep_inside(flock.at, margin + 25) - flock.at
    var velocity = direction(flock.heading) * drift_speed + inward * 0.06
    for other in places {
      away = flock.at - other
      velocity += away * (smoothstep(flock_radius * 3, flock_radius, away.length()) * 0.05)
    }

    flock.at = ground.keep_inside(flock.at + velocity * tick_seconds, margin)
    flock.heading += between(edit rng, -0.08, 0.08)
  }
}

// The places of up to `stops` flocks, each the nearest to the one before.
pub fn route(flocks: [Flock], start: Vec2, stops: Int) -> List<Vec2> {
  var unvisited = flocks.map(flock => flock.at), visited = List<Vec2>()
  for _ in 0..min(stops, flocks.size) {
    here = visited.last() else start
    unvisited.sort_by(place => (place - here).length())
    visited.push(unvisited.remove(0))
  }

  visited
}
