import shading { vec2 }
import test_tabs { BrowserTab, css, open_tab, wait }
import ../driving {
  doomed, first_followed, follow_doomed_bird, followed_name, name_of, open_page, pixel_of, run_twin,
  tap_at,
}
import ../forest/forest { Forest }

test "a tap shows that bird's mind, and doesn't bring the eagle" with test_tabs {
  set_time_limit(2m)
  var twin = Forest(1)
  run_twin(edit twin, 8s)
  victim = twin.birds.min_by(bird => bird.mind.trust_in(:drongo)) else panic("there are birds")
  expect victim.mind.trust_in(:drongo) < 500

  tab = open_page()
  tap_at(tab, pixel_of(Forest(1).birds[victim.slot].body.at, 1))
  wait(8050ms)

  expect followed_name(tab) == name_of(victim)
  amounts = Species.all.map(voice => Int(victim.mind.trust_in(voice))) + [victim.mind.alarm()]
  expect tab.texts(css(".mind .figure")) == amounts.map(amount => "{(amount + 5) / 10}%")
  expect tab.has_text(css("aside"), "its doubt of {(victim.mind.doubt + 5) / 10}%.")
}

test "a tap on a head that peeks out of a bush shows that bird's mind" with test_tabs {
  set_time_limit(2m)
  var twin = Forest(1)
  run_twin(edit twin, 2995ms)
  tab = open_page()
  wait(2995ms)
  tab.press("p")

  // A babbler's head is this far above the ground when it's in a bush, and a quarter of them show.
  peeking = twin.birds.filter(
    bird => bird.is_hidden() and bird.species == :babbler and Int(bird.number - 1) * 37 % 101 < 25
  )
  for bird in peeking[..6] {
    tap_at(tab, pixel_of(bird.body.at + vec2(bird.body.facing * 0.6, 0), 2.9))
    expect followed_name(tab) == name_of(bird)
  }
}

test words_for {
  :taken(:too_slow)      => "was taken: it was too slow"
  :taken(:ignored_alarm) => "was taken: it ignored an alarm"
  :taken(:unwarned)      => "was taken: it was unwarned"
  :hiding_from_eagle     => "has seen the eagle"
  :hiding_on_their_word  => "is hiding, on the word of others"
  :coming_out            => "is about to come out"
  :lurking               => "is about to lie"
  :thieving              => "is after dropped insects"
  :ignoring_alarm        => "is ignoring an alarm"
  :keeping_watch         => "is keeping watch"
  :holding_insect        => "has found an insect"
  :feeding               => "is feeding"
}

test "a taken bird's panel stays as it was, even when its newcomer has come" with test_tabs {
  set_time_limit(4m)
  tab = open_page()
  var twin = follow_doomed_bird(tab)
  expect tab.texts(css(".doing")) == ["Babbler 2677 is feeding."]
  wait(1s)
  expect tab.texts(css(".doing")) == ["Babbler 2677 was taken: it was unwarned."]

  tab.press("f")
  wait(14s)
  tab.press("p")
  run_twin(edit twin, 1s)
  place = twin.birds[doomed].body.at
  run_twin(edit twin, 70s)
  expect twin.birds[doomed].number == 2801
  expect tab.texts(css(".doing")) == ["Babbler 2677 was taken: it was unwarned."]
  expect tab.texts(css(".mind .figure")) == ["70%", "70%", "70%", "70%", "70%", "0%"]
  expect tab.has_text(css("aside"), "These are its last scores")

  tap_at(tab, pixel_of(place, 0.9))
  expect not tab.has_text(css(".doing"), "was taken")
  tap_at(tab, pixel_of(twin.birds[doomed].body.at, 0.9))
  expect followed_name(tab) == "Babbler 2801"
  tab.click("Start over")
  expect tab.texts(css(".doing")) == ["Babbler 2677 is feeding."]
}

// What the followed bird is doing, and the figure for "Calls weigh".
fn panel_of(tab: BrowserTab) -> (Text, Text) {
  (tab.texts(css(".doing"))[0], tab.texts(css(".mind .figure"))[5])
}

const hiding = "Babbler 2646 is hiding, on the word of others."

test "a bird that hides on the word of others shows the calls at their heaviest" with test_tabs {
  set_time_limit(4m)
  (key, rate) = each(("x", 1), ("f", 5))
  tab = open_tab("/")
  tab.press(key)
  var now = 0ms
  for (time, words, figure) in [
    (10300ms, "Babbler 2646 is ignoring an alarm.", "27%"),
    (14300ms, hiding, "35%"),
    (17s, hiding, "35%"),
    (19700ms, hiding, "128%"),
    (23500ms, hiding, "128%"),
    (25s, "Babbler 2646 is about to come out.", "0%"),
    (36300ms, hiding, "40%"),
  ] {
    wait((time - now) / rate)
    now = time
    expect panel_of(tab) == (words, figure)
    expect tab.has_text(css("aside"), "heaviest") == (words == hiding)
    expect tab.has_text(css("aside"), "It dives when calls pass the mark") == (words != hiding)
  }
}

test "a bird that's already hiding when it's picked shows the calls at their heaviest"
    with test_tabs {
  set_time_limit(4m)
  var twin = Forest(1)
  run_twin(edit twin, 36300ms)
  tab = open_page()
  tap_at(tab, vec2(200, 300))
  wait(36300ms)
  tab.press("p")
  expect followed_name(tab) != "Babbler 2646"

  // It's picked on its way to the bush. From 36.5 seconds it's too deep in it to be seen or picked.
  body = twin.birds[first_followed].body
  tap_at(tab, pixel_of(body.was_at, body.height + 1.4))
  expect panel_of(tab) == (hiding, "40%")
  tab.press("p")
  wait(700ms)
  tab.press("p")
  expect panel_of(tab) == (hiding, "40%")
  track = tab.bounding_box(css(".mind dd:last-child .track"))
  parts = tab.bounding_boxes(css(".mind dd:last-child .fill"))
  expect (parts.sum(part => part.width) / track.width * 100.0).round() == 40.0
}
