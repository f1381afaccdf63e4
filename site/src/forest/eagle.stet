// The eagle, of which the forest only ever sees the shadow.
import shading { Vec2, clamp, direction, saturate, smoothstep, vec2 }
import ../rules/ticks { tick_seconds }
import ./ground { is_within }
import ./wood { Wood }

const slowest: F32 = 38
const fastest: F32 = 90
const turn_per_tick: F32 = 0.11
const trunk_clearance: F32 = 4

// Birds can see it once it's this far down.
const visible_nearness: F32 = 0.4

// It either circles a place for as long as it's held there, or flies a route and leaves.
type Plan = circle(Vec2) | tour(List<Vec2>)

// `nearness` is 0 above the canopy, and 1 down among the trunks. `heading` has a length of 1.
pub type Eagle {
  pub readonly at: Vec2 = vec2(0, ground.far),
  pub readonly was_at: Vec2 = vec2(0, ground.far),
  pub readonly heading: Vec2 = vec2(1, 0),
  pub readonly nearness: F32 = 0,
  plan: Plan = :tour([]),
}

pub fn Eagle.new() -> Eagle { Eagle {} }

pub fn Eagle.steer(edit self, to: Vec2) { @plan = :circle(ground.keep_inside(to)) }

pub fn Eagle.tour(edit self, route: List<Vec2>) { @plan = :tour(route) }

pub fn Eagle.leave(edit self) { @plan = :tour([]) }

pub fn Eagle.is_idle(self) -> Bool { @plan == :tour([]) }

pub fn Eagle.is_present(self) -> Bool { @nearness >= visible_nearness }

pub fn Eagle.distance_if_seen(self, eye: Vec2, sight: F32, wood: Wood) -> F32? {
  is_seen = @is_present() and is_within(eye, @at, sight) and wood.has_clear_view(eye, @at)
  if is_seen { (@at - eye).length() } else { none }
}

pub fn Eagle.tick(edit self, wood: Wood) {
  goal = @next_goal()
  if goal is some(place) {
    if @nearness == 0 { @enter_toward(place) }
    @turn_toward(place, wood)
  }

  @nearness = saturate(@nearness + (if goal is none { -1.2 } else { 2.5 }) * tick_seconds)
  if @nearness == 0 { return }

  speed = clamp(((goal else @at) - @at).length() * 1.4, slowest, fastest)
  @was_at = @at
  @at = wood.clear_of_trunks(@at + @heading * (speed * tick_seconds), trunk_clearance)
}

fn Eagle.next_goal(edit self) -> Vec2? {
  match edit @plan {
    :circle(place) => place
    :tour(route) => {
      // While it's above the canopy, `at` is only where it last left, and it has reached nothing.
      if @nearness > 0 and route.first() is some(stop) and is_within(stop, @at, 18) {
        _ = route.remove(0)
      }

      route.first()
    }
  }
}

// It comes down a little short of the place, flying in from the nearer side of the wood.
fn Eagle.enter_toward(edit self, place: Vec2) {
  @heading = vec2(if place.x > 0 { -0.8 } else { 0.8 }, -0.6)
  @at = place - @heading * 30
}

fn Eagle.turn_toward(edit self, place: Vec2, wood: Wood) {
  var wanted = (place - @at).normalize_or_zero()
  for trunk in wood.trunks {
    away = @at - trunk.at
    wanted += away.normalize_or_zero() * smoothstep(22, 4, away.length())
  }

  angle = @heading.cross(wanted).atan2(@heading.dot(wanted))
  @heading =
    @heading.rotate(direction(clamp(angle, -turn_per_tick, turn_per_tick))).normalize_or_zero()
}
