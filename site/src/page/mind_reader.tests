import test_tabs { css, open_tab, wait }
import ../forest/forest { Forest }
import ../looking { pixel_of, run_twin }

test "a tap shows that bird's mind, and doesn't bring the eagle" with test_tabs {
  set_time_limit(2m)
  var twin = Forest(1)
  start = copy twin.birds
  run_twin(edit twin, 8s)
  victim = twin.birds.min_by(bird => bird.mind.trust_in(:drongo)) else panic("there are birds")
  expect victim.mind.trust_in(:drongo) < 500

  tab = open_tab("/")
  tab.resize(1300, 660)
  pixel = pixel_of(start[victim.number].body.at, 1)
  tab.point_at(css("canvas"), F64(pixel.x), F64(pixel.y))
  tab.pointer_down()
  tab.pointer_up()
  wait(8050ms)

  expect tab.texts(css(".doing b")) == ["{victim.species.title} {victim.number + 1}"]
  amounts = Species.all.map(voice => Int(victim.mind.trust_in(voice))) + [victim.mind.alarm()]
  expect tab.texts(css(".mind .figure")) == amounts.map(amount => "{(amount + 5) / 10}%")
  expect tab.has_text(css("aside"), "its doubt of {(victim.mind.doubt + 5) / 10}%.")
}

test "the words follow what the bird has heard and seen" {
  var bird = copy Forest(1, flock_count: 1).birds[100]
  expect doing(bird) == "is feeding"
  bird.mind.hear(:drongo, 1)
  expect doing(bird) == "is ignoring an alarm"
  bird.activity = :sheltering
  expect doing(bird) == "is hiding, on the word of others"
  _ = bird.mind.think(true)
  expect doing(bird) == "has seen the eagle"
}
