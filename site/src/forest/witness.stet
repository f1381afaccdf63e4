// The brief's rules, in terms of what a bird can hear and see from where it is. Nothing here runs.
// These are the words in which Bird and Forest make their claims.
import shading { Vec2 }
import ../rules/species { Species }
import ./bird { Bird }
import ./call { Call }
import ./ground { is_within }
import ./wood { Wood }

pub spec fn can_see(bird: Bird, place: Vec2, wood: Wood) -> Bool {
  is_within(bird.body.at, place, bird.sight()) and wood.has_clear_view(bird.body.at, place)
}

pub spec fn can_hear(bird: Bird, call: Call) -> Bool {
  call.reaches(bird.body) and call.caller != bird.number and bird.activity != :thieving
}

// How loud a voice's calls are, of those that the bird hears in this tick.
pub spec fn clamor(bird: Bird, voice: Species, calls: [Call]) -> Int {
  calls.sum(call => if call.voice == voice and can_hear(bird, call) { call.loudness() } else { 0 })
}
