import math { tau }
import shading { Vec2, direction, vec2 }
import test_tabs { BrowserTab, css, open_tab, wait }
import ./driving {
  doomed, follow_doomed_bird, follow_watchful_drongo, hold_pointer, open_page, pixel_of, run_twin,
  tap_at, watchful,
}
import ./forest/call { Call }
import ./forest/forest { Forest }
import ./looking {
  color_at, colors_near, crosses_ring, is_insect_green, look, shows_near, shows_ring,
  species_colored,
}
import ./rules/species { Species }

with test_tabs

test "a browser with no GPU is told so" {
  tab = open_tab("/")
  expect tab.is_visible("This page needs a browser that has WebGPU.")
}

test "the floor fades into bright mist, and trunks and bushes stand on it" {
  set_time_limit(8m)
  tab = open_page(has_gpu: true)
  look(tab)
  (near, far) = (color_at(tab, vec2(480, 650)), color_at(tab, vec2(285, 72)))
  expect 30 < near.g < 150 and near.b < near.g
  expect far.r > 150 and far.g > 150

  // The sunny side of the nearest stout trunk is still brown far above its foot, where the floor
  // behind it is green. Higher still, it has leaned aside.
  wood = Forest(1).wood
  oak = wood.trunks.filter(trunk => trunk.radius > 2.1).sorted_by(trunk => trunk.at.y)[0]
  for height in [15, 30, 45, 60] {
    bark = color_at(tab, pixel_of(oak.at - vec2(1, 0), F32(height)))
    expect bark.r > bark.g + 5
  }

  // A bush is lit from its top left, and is in deep shade at its bottom right.
  for bush in wood.bushes.sorted_by(bush => bush.at.y)[..3] {
    lit = colors_near(tab, pixel_of(bush.at - vec2(bush.radius * 0.3, 0), bush.radius * 0.8))
    shaded = colors_near(tab, pixel_of(bush.at + vec2(bush.radius * 0.6, 0), bush.radius * -0.2))
    expect lit.sum(color => color.g) * 2 > shaded.sum(color => color.g) * 3
  }
}

test "birds are drawn where they stand, in their species' colors" {
  set_time_limit(8m)
  tab = open_page(has_gpu: true)
  look(tab)
  birds = Forest(1).birds.sorted_by(bird => bird.body.at.y)
  for species in Species.all {
    nearest = birds.filter(bird => bird.species == species)[..10]
    seen = nearest.count(bird => shows_near(tab, pixel_of(bird.body.at, 1.4), species))

    // A few are behind a bush, a trunk or another bird.
    expect seen >= 6
  }
}

test "the eagle's shadow comes to the pointer, and goes when that's let go" {
  set_time_limit(8m)
  tab = open_page(has_gpu: true)
  hold_pointer(tab, 520.0, 340.0)
  wait(750ms)
  look(tab)

  // Rings show dimly through the shadow, so no one pixel is sure to be dark.
  around_pointer = List.filled_by(25, k => vec2(F32(510 + k % 5 * 5), F32(330 + k / 5 * 5)))
  expect around_pointer.count(pixel => color_at(tab, pixel).g < 50) >= 13
  tab.pointer_up()
  wait(1s)
  look(tab)
  expect around_pointer.all(pixel => color_at(tab, pixel).g > 70)
}

test "sentinels that see the eagle send out rings of their own colors, and insects fly up" {
  set_time_limit(8m)
  tab = open_page(has_gpu: true)
  hold_pointer(tab, 480.0, 315.0)
  wait(700ms)
  look(tab)

  var twin = Forest(1)
  twin.eagle.steer(vec2(0, 390))
  run_twin(edit twin, 700ms)
  for voice in [Species.drongo, Species.shrike, Species.tit] {
    // Sunbeams wash out the distant rings, so this takes the nearest that has had time to spread.
    spread = twin.calls.filter(call => call.voice == voice and call.age >= 6)
    call = spread.min_by(ring => ring.from.y) else panic("each kind calls")
    expect shows_ring(tab, call, twin.eagle.at)
  }

  insects = twin.insects.in_sight[..8].map(insect => pixel_of(insect.at(), insect.height()))
  expect insects.count(pixel => colors_near(tab, pixel).any(is_insect_green)) >= 6
}

test "picking a voice colors the birds that believe it, and darkens those that don't" {
  set_time_limit(8m)
  var twin = Forest(1)
  run_twin(edit twin, 60s)
  tab = open_page(has_gpu: true)
  tab.press("f")
  wait(12s)
  tab.press("p")
  tab.click(css(".name.of-drongo"))
  look(tab)
  expect tab.is_visible("Bright birds still believe drongos. Dark ones have stopped.")

  still = twin.birds
    .filter(bird => bird.activity == :foraging and bird.body.has_arrived())
    .sorted_by(bird => bird.body.at.y)
  believers = still.filter(bird => bird.mind.trust_in(:drongo) > bird.mind.doubt)[..8]
  doubters = still.filter(bird => bird.mind.trust_in(:drongo) <= bird.mind.doubt)[..8]
  expect believers.count(bird => shows_near(tab, pixel_of(bird.body.at, 1), :drongo)) >= 6
  expect doubters.count(bird => color_at(tab, pixel_of(bird.body.at, 0.9)).g < 50) >= 6
}

test "a lie's ring is broken, and the birds that believe it peek out of bushes" {
  set_time_limit(8m)
  var twin = Forest(1)
  while not twin.calls.any(is_plain_lie) { twin.tick() }
  tab = open_page(has_gpu: true)
  wait(Duration.from_ms(twin.now * 1000 / 30))
  look(tab)

  // There are 26 dashes. A bird or another ring may hide a few, or fill a gap.
  lie = twin.calls.filter(is_plain_lie)[0]
  dashes = List.filled_by(26, k => (F32(k) + 0.25) * tau / 26)
  expect dashes.count(angle => crosses_ring(tab, lie, direction(angle))) >= 17
  expect dashes.count(angle => crosses_ring(tab, lie, direction(angle + tau / 52))) <= 6

  hidden = twin.birds
    .filter(bird => bird.is_hidden() and bird.species == :babbler)
    .sorted_by(bird => bird.body.at.y)[..30]
  expect hidden.count(bird => shows_near(tab, pixel_of(bird.body.at, 3), :babbler)) >= 5
}

// Whether a call is a lie whose ring is near enough, and wide enough, to make out.
fn is_plain_lie(call: Call) -> Bool { call.motive == :lie and call.from.y < 340 and call.age == 20 }

test "crying eagle starts a broken ring in the drongo's color, from where it stands" {
  set_time_limit(8m)
  tab = open_page(has_gpu: true)
  follow_watchful_drongo(tab)
  tab.press("c")
  tab.press("p")
  wait(666ms)
  look(tab)

  var twin = Forest(1)
  twin.tick()
  from = twin.birds[watchful].body.at

  // These are the middles of the 26 dashes and of the gaps, in turn, 20 ticks after the call. The
  // wash in a gap has the drongo's color too, but is much dimmer.
  is_lit = List.filled_by(52, k => {
    color = color_at(tab, pixel_of(from + direction((F32(k) + 0.5) * tau / 52) * 30.6))
    species_colored(color) == :drongo and color.b > 200
  })

  expect is_lit.chunks(2).list().count(pair => pair[0]) >= 17
  expect is_lit.chunks(2).list().count(pair => pair[1]) == 0
}

test "looking closer centers the followed bird under its arrow, even after the GPU is lost" {
  set_time_limit(8m)
  tab = open_page(has_gpu: true)
  tab.press("p")
  shrikes = Forest(1).birds.filter(bird => bird.species == :shrike)
  shrike = shrikes.sorted_by(bird => (bird.body.at - vec2(0, 350)).length())[0]
  tap_at(tab, pixel_of(shrike.body.at, 1))
  tab.click("Look closer")
  tab.lose_gpu(missing_for: 1s)
  wait(3s)
  look(tab)

  breast = vec2(480 + shrike.body.facing * 7, 315)
  expect shows_near(tab, breast, :shrike)
  expect List.filled_by(24, k => color_at(tab, vec2(480, F32(278 + k)))).any(color => color.b > 250)
}

// How many of the 441 pixels, three apart, around a point have a species' color.
fn patch_of(tab: BrowserTab, pixel: Vec2, species: Species) -> Int {
  List
    .filled_by(441, k => pixel + vec2(F32(k % 21 - 10), F32(k / 21 - 10)) * 3)
    .count(point => species_colored(color_at(tab, point)) == species)
}

fn shows_arrow_over(tab: BrowserTab, place: Vec2) -> Bool {
  tip = pixel_of(place, 3)
  List.filled_by(24, k => color_at(tab, tip - vec2(0, F32(k)))).any(color => color.b > 250)
}

test "feathers in its color mark where a bird was taken, and then neither it nor its arrow shows" {
  set_time_limit(8m)
  tab = open_page(has_gpu: true)
  var twin = follow_doomed_bird(tab)
  look(tab)
  expect shows_arrow_over(tab, twin.birds[doomed].body.at)

  // By now the rest of the flock is in the bushes.
  wait(1700ms)
  look(tab)
  run_twin(edit twin, 1700ms)
  [babbler, warbler] = twin.birds.filter(bird => not bird.is_alive()) else panic("two are taken")
  expect (babbler.slot, babbler.species, warbler.species) == (doomed, :babbler, :warbler)
  (amber, white) = (pixel_of(babbler.body.at), pixel_of(warbler.body.at))
  expect patch_of(tab, amber, :babbler) > 50 and patch_of(tab, amber, :warbler) < 10
  expect patch_of(tab, white, :warbler) > 50 and patch_of(tab, white, :babbler) < 10

  wait(2s)
  look(tab)
  expect patch_of(tab, amber, :babbler) < 10 and patch_of(tab, white, :warbler) < 10
  expect not shows_near(tab, pixel_of(babbler.body.at, 1), :babbler)
  expect not shows_arrow_over(tab, babbler.body.at)
}
