import shading { vec2 }
import test_tabs { css, open_tab, wait }
import ./forest/forest { Forest }
import ./looking {
  color_at, colors_near, hold_pointer, is_insect_green, look, open_forest, pixel_of, run_twin,
  shows_near, shows_ring,
}
import ./rules/species { Species }

with test_tabs

test "a browser with no GPU is told so" {
  tab = open_tab("/")
  expect tab.is_visible("This page needs a browser that has WebGPU.")
}

test "the floor is dark, and fades into bright mist in the distance" {
  set_time_limit(8m)
  tab = open_forest()
  look(tab)
  (near, far) = (color_at(tab, vec2(480, 650)), color_at(tab, vec2(285, 72)))
  expect 30 < near.g < 150 and near.b < near.g
  expect far.r > 150 and far.g > 150
}

test "birds are drawn where they stand, in their species' colors" {
  set_time_limit(8m)
  tab = open_forest()
  look(tab)
  birds = Forest(1).birds.sorted_by(bird => bird.body.at.y)
  for species in Species.all {
    nearest = birds.filter(bird => bird.species == species)[..10]
    seen = nearest.count(bird => shows_near(tab, pixel_of(bird.body.at, 1.4), species))

    // A few are behind a bush, a trunk or another bird.
    expect seen >= 6
  }
}

test "the eagle's shadow comes to the pointer, and goes when that's let go" {
  set_time_limit(8m)
  tab = open_forest()
  hold_pointer(tab, 520.0, 340.0)
  wait(750ms)
  look(tab)

  // Rings show dimly through the shadow, so no one pixel is sure to be dark.
  around_pointer = List.filled_by(25, k => vec2(F32(510 + k % 5 * 5), F32(330 + k / 5 * 5)))
  expect around_pointer.count(pixel => color_at(tab, pixel).g < 50) >= 13
  tab.pointer_up()
  wait(1s)
  look(tab)
  expect around_pointer.all(pixel => color_at(tab, pixel).g > 70)
}

test "sentinels that see the eagle send out rings of their own colors, and insects fly up" {
  set_time_limit(8m)
  tab = open_forest()
  hold_pointer(tab, 480.0, 315.0)
  wait(700ms)
  look(tab)

  var twin = Forest(1)
  twin.eagle.steer(vec2(0, 390))
  run_twin(edit twin, 700ms)
  for voice in [Species.drongo, Species.shrike, Species.tit] {
    // Sunbeams wash out the distant rings, so this takes the nearest that has had time to spread.
    spread = twin.calls.filter(call => call.voice == voice and call.age >= 6)
    call = spread.min_by(ring => ring.from.y) else panic("each kind calls")
    expect shows_ring(tab, call, twin.eagle.at)
  }

  insects = twin.insects.in_sight[..8].map(insect => pixel_of(insect.at(), insect.height()))
  expect insects.count(pixel => colors_near(tab, pixel).any(is_insect_green)) >= 6
}

test "picking a voice colors the birds that believe it, and darkens those that don't" {
  set_time_limit(8m)
  var twin = Forest(1)
  run_twin(edit twin, 60s)
  tab = open_forest()
  tab.press("f")
  wait(12s)
  tab.press("p")
  tab.click(css(".name.of-drongo"))
  look(tab)
  expect tab.is_visible("Bright birds still believe drongos. Dark ones have stopped.")

  still = twin.birds
    .filter(bird => bird.activity == :foraging and bird.body.has_arrived())
    .sorted_by(bird => bird.body.at.y)
  believers = still.filter(bird => bird.mind.trust_in(:drongo) > bird.mind.doubt)[..8]
  doubters = still.filter(bird => bird.mind.trust_in(:drongo) <= bird.mind.doubt)[..8]
  expect believers.count(bird => shows_near(tab, pixel_of(bird.body.at, 1), :drongo)) >= 6
  expect doubters.count(bird => color_at(tab, pixel_of(bird.body.at, 0.9)).g < 50) >= 6
}
