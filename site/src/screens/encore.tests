// What the screen says after a flight, and where its buttons lead.
import test_tabs { css, role, wait }
import ../helpers {
  Silent, chord_heard, chosen, land, number_in, open_game, play_notes, plucks_heard, take_off,
}
import ../speaker { Loudspeaker }

with test_tabs, Loudspeaker = Silent {}

test "a tune that's flown by the keys is credited, and plays back note for note" {
  set_time_limit(4m)
  tab = take_off()
  play_notes(tab, 7)
  expect tab.is_visible("7 of 7 notes") and tab.count(css(".star")) == 7
  expect plucks_heard() == [:xu, :xang, :xe, :xang, :xang, :xu, :ho]
  wait(3s)
  expect tab.texts(css("h1")) == ["You played the whole tune"] and chord_heard().is_empty()
  expect ["xe", "xang", "xu", "ho"].map(name => tab.count(css(".flute-{name} .credit")))
    == [1, 3, 2, 1]
  expect 1600 <= number_in(tab, ".flute-ho .credit", "width") < 1620

  // The last note is won 2.4 s before the flight ends.
  won_ms = number_in(tab, ".flute-ho .credit", "x") + number_in(tab, ".flute-ho .credit", "width")
  expect tab.attribute(css(".lane.flute-ho"), "viewBox") == "0 0 {won_ms + 2400} 10"

  expect tab.count(css(".earned")) == 3

  tab.click("Play it back")
  expect tab.count(css(".star")) == 0
  wait(1m)
  expect plucks_heard()[7..] == plucks_heard()[..7]
  expect tab.is_visible("Play it back") and chord_heard().is_empty()

  tab.click("Next evening")
  expect tab.texts(css(".evening[aria-pressed=true] .title")) == ["The Buffalo Path"]
  tab.reload()
  expect tab.count(css("#won-breeze .lit")) == 3 and tab.count(css(".lit.lantern")) == 3
}

test "Harvest Moon leads on to Tonight, and Tonight to no other evening" {
  set_time_limit(6m)
  tab = open_game()
  for name in ["Harvest Moon", "Fly the tune"] { tab.click(name) }
  play_notes(tab, 16)
  wait(3s)
  tab.click("Next evening")
  expect chosen(tab) == ["Tonight"]
  tab.click("Fly the tune")
  play_notes(tab, 12)
  wait(3s)
  expect tab.texts(css("h1")) == ["You played the whole tune"]
    and not tab.is_visible("Next evening")
}

test "Fly again repeats a free flight, but after the example it flies the tune" {
  tab = open_game()
  tab.click("Fly freely")
  land(tab)
  expect tab.texts(css("h1")) == ["A tune of your own"]
  tab.click("Fly again")
  expect tab.is_visible("Free flight")
  land(tab)
  tab.click("Choose an evening")
  tab.click("Listen first")
  tab.click("Fly it yourself")
  expect tab.is_visible("0 of 7 notes")
}

test "night ends a flight after five minutes" {
  set_time_limit(5m)
  tab = take_off()
  tab.type("Line", "20")
  wait(301s)
  expect tab.texts(css("h1")) == ["Night fell after 0 of 7 notes"]
  expect tab.texts(role(:timer)) == ["5:00 / 5:00"]
}
