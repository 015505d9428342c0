import test_tabs { BrowserTab, css, open_tab, wait }
import ./helpers { Silent, button_names, fit, land, open_game }

with test_tabs, Loudspeaker = Silent {}

test "the page opens ready to fly" {
  tab = open_tab("/")
  expect tab.title() == "The Flute Kite’s Tune" and tab.is_focused("Fly the tune")
}

test "a button that leaves the player on the same screen keeps the focus" {
  set_time_limit(3m)
  tab = open_game()
  way_in: Text? = each(none, "Fly the tune", "Listen first")
  if way_in is some(name) { tab.click(name) }
  (names, buttons) = (button_names(tab), tab.count(css("button")))
  pressed = names[each(0..names.size)].replace(", on", "")
  tab.press_in(pressed, "enter")
  if tab.count(css("button")) != buttons { return }

  // The button may have another name for a while, or for good.
  focused = css("button:focus, [role=switch]:focus")
  expect tab.count(focused) == 1
  new_name = tab.name_of(focused)
  expect new_name == pressed or not names.has(new_name)
  wait(200ms)
  expect [new_name, pressed].has(tab.name_of(focused))
}

fn times_to_beat(tab: BrowserTab) -> List<Text> { tab.texts(css(".to-beat")) }

test "Harvest Moon's time to beat is shown before, during and after a flight" {
  tab = open_game()
  tab.click("Harvest Moon")
  expect times_to_beat(tab) == ["Time to beat 1:39"]
  tab.click("Fly the tune")
  wait(1s)
  expect times_to_beat(tab) == ["Time to beat 1:39"]
  land(tab)
  expect tab.texts(css(".lanterns li"))[2] == "Not lit: Under 1:39"
}

test "there's no time to beat in a free flight, or without a course" {
  tab = open_game()
  tab.click("Harvest Moon")
  expect times_to_beat(tab).size == 1
  tab.click("Fly freely")
  expect times_to_beat(tab) == []
  land(tab)
  expect not tab.screen().contains("1:39")
  tab.click("Choose an evening")
  fit(tab, [:xu, :xang])
  expect times_to_beat(tab) == []
}

test "the time that's shown beforehand is the one that the lantern asks for" {
  set_time_limit(3m)
  tab = open_game()
  evenings = tab.texts(css(".evening .title"))
  tab.click(evenings[each(0..evenings.size)])
  if each(false, true) { tab.click("Xê") }
  promised = times_to_beat(tab)
  tab.click("Fly the tune")
  expect times_to_beat(tab) == promised
  land(tab)
  expect promised == [tab.texts(css(".lanterns li"))[2].replace("Not lit: Under", "Time to beat")]
}

test "a damaged journal is treated as an empty one" {
  tab = open_game()
  tab.store(:local, "journal", `{"best":7}`)
  tab.reload()
  expect tab.name_of(css("#won-breeze")) == "0 of 3 lanterns"
}
