import test_tabs { css, open_tab, wait }
import ../driving { run_twin }
import ../forest/forest { Forest }

with test_tabs

test "every species starts out equally trusted" {
  tab = open_tab("/")
  expect tab.texts(css(".standings b")) == ["Drongo", "Shrike", "Tit", "Babbler", "Warbler"]
  expect tab.texts(css(".standings .figure")) == List.filled(5, "70%")
  expect tab.texts(css(".tally dd")) == ["0", "0", "0", "0"]
  expect tab.texts(css(".trust-scale text")) == ["100%", "50%", "0%"]
  expect tab.is_visible("The sky is empty. Any alarm that you see now is false.")
}

test "one voice is picked at a time, and picking it again leaves none" {
  tab = open_tab("/")
  tab.click(css(".name.of-shrike"))
  tab.click(css(".name.of-tit"))
  expect tab.texts(css(".name[aria-pressed=true] b")) == ["Tit"]
  expect tab.texts(css(".hint")) == ["Bright birds still believe tits. Dark ones have stopped."]
  tab.click(css(".name.of-tit"))
  expect tab.count(css(".name[aria-pressed=true]")) == 0
  expect tab.is_visible("Hold and drag to fly the eagle. Tap a bird to read its mind.")
}

test "the page shows the forest's own figures" {
  set_time_limit(2m)
  tab = open_tab("/")
  wait(20050ms)
  var twin = Forest(1)
  run_twin(edit twin, 20s)

  trust = Species.all.map(species => twin.birds.sum(bird => bird.mind.trust_in(species)))
  expect tab.texts(css(".standings .figure"))
    == trust.map(sum => "{(F64(sum) / 28000.0).to_fixed(0)}%")
  lies = Species.all.map(species => "{twin.chronicle.conduct_of(species).lies}")
  expect tab.texts(css(".standings td:nth-child(3)")) == List.filled(5, "0")
  expect tab.texts(css(".standings td:nth-child(4)")) == lies and lies[0] != "0"
  rumors = twin.chronicle.conduct_of(:babbler).hearsay
  expect tab.texts(css(".standings td:nth-child(5)")) == ["0", "0", "0", "{rumors}", "0"]
  expect tab.texts(css(".standings th"))[4] == "Rumors" and rumors > 0

  line = tab.attribute(css(".chart .of-drongo"), "points") else ""
  last_y = (line.cut_text(" 100.0,").1 else "").to_float() else panic("the line ends at 20 seconds")
  expect (last_y - (70.0 - F64(twin.trust_in(:drongo)) * 0.07)).abs() < 0.0501

  ledger = twin.insects.ledger
  counts = [ledger.dropped, ledger.in_beaks(), ledger.on_ground, ledger.falling.size]
  expect tab.texts(css(".tally dt")) == ["dropped", "stolen", "landed", "falling"]
  expect tab.texts(css(".tally dd")) == counts.map(count => count.with_commas())
  expect tab.has_text(css(".news"), "cried eagle, and stole")
}

test "a paused page counts the insects that are in its picture" {
  set_time_limit(2m)
  tab = open_tab("/")
  wait(2995ms)
  tab.press("p")
  var twin = Forest(1)
  run_twin(edit twin, 2995ms)
  expect tab.texts(css(".tally dd"))[0] == twin.insects.ledger.dropped.with_commas()
}

test "the page counts the birds alive, taken and new, until it starts over" {
  set_time_limit(8m)
  tab = open_tab("/")
  expect tab.texts(css(".census dt"))
    == ["alive", "too slow", "ignored an alarm", "unwarned", "newcomers"]
  expect tab.texts(css(".census dd")) == ["2,800", "0", "0", "0", "0"]

  // This raid takes birds at its ticks 5, 20, 52, 67, 99 and 138.
  wait(70020ms)
  tab.press("e")
  wait(7s)
  expect tab.texts(css(".census dd")) == ["2,794", "3", "1", "2", "0"]
  expect tab.count(css(".chart circle")) == 6
  expect tab.texts(css(".time-scale text")) == ["0:00", "1:17 min"]
  expect tab.has_text(css(".news"), "It took 6 birds, and 1 had ignored an alarm.")
  tab.press("p")
  wait(70s)
  expect tab.texts(css(".census dd")) == ["2,794", "3", "1", "2", "0"]
  tab.press("p")
  wait(54200ms)
  expect tab.texts(css(".census dd")) == ["2,796", "3", "1", "2", "2"]

  tab.click("Start over")
  expect tab.texts(css(".census dd")) == ["2,800", "0", "0", "0", "0"]
  expect tab.count(css(".chart circle")) == 0
  tab.press("f")
  wait(13s)
  expect tab.texts(css(".census dd")) == ["2,800", "0", "0", "0", "0"]
}
