import test_tabs { BrowserTab, css, wait }
import ../helpers { Silent, fit, land, open_game }
import ../speaker { Loudspeaker }

with test_tabs, Loudspeaker = Silent {}

fn times_to_beat(tab: BrowserTab) -> List<Text> { tab.texts(css(".to-beat")) }

test "Harvest Moon's time to beat is shown before, during and after a flight" {
  tab = open_game()
  tab.click("Harvest Moon")
  expect times_to_beat(tab) == ["Time to beat 1:39"]
  tab.click("Fly the tune")
  wait(1s)
  expect times_to_beat(tab) == ["Time to beat 1:39"]
  land(tab)
  expect tab.texts(css(".lanterns li"))[2] == "Not lit: Under 1:39"
}

test "there's no time to beat in a free flight, or without a course" {
  tab = open_game()
  tab.click("Harvest Moon")
  expect times_to_beat(tab).size == 1
  tab.click("Fly freely")
  expect times_to_beat(tab) == []
  land(tab)
  expect not tab.screen().contains("1:39")
  tab.click("Choose an evening")
  fit(tab, [:xu, :xang])
  expect times_to_beat(tab) == []
}

test "the time that's shown beforehand is the one that the lantern asks for" {
  set_time_limit(3m)
  tab = open_game()
  evenings = tab.texts(css(".evening .title"))
  tab.click(evenings[each(0..evenings.size)])
  if each(false, true) { tab.click("Xê") }
  promised = times_to_beat(tab)
  tab.click("Fly the tune")
  expect times_to_beat(tab) == promised
  land(tab)
  expect promised == [tab.texts(css(".lanterns li"))[2].replace("Not lit: Under", "Time to beat")]
}
