import test_tabs { BrowserTab, css, role, wait }
import ../helpers { Silent, kite_at, take_off }
import ../speaker { Loudspeaker }

with test_tabs, Loudspeaker = Silent {}

fn advice(tab: BrowserTab) -> List<Text> { tab.texts(role(:status)) }

// Straight up on 90 m of line, in a wind of 5 m/s, the airspeed is 5 × 1.59 − 3 = 4.95 m/s. At two
// seconds a gust adds 0.01 or 0.02.
test "the gauge shows the airspeed, and lights just the flutes whose ranges hold it" {
  tab = take_off()
  expect tab.texts(css(".bar")) == ["Hò", "Xự", "Xang", "Xê", "Mother", "Father"]
  expect tab.count(css(".bar.sounding")) == 0 and tab.texts(css(".bar.due")) == ["Xự"]
  wait(2s)
  expect tab.texts(css(".airspeed")) == ["5.0 m/s"]
  expect tab.texts(css(".bar.sounding")) == ["Hò", "Mother"]
  expect tab.count(css(".pipe.sounding")) == 1 and tab.count(css(".pipe.sounding.flute-ho")) == 1

  // On 115 m it's 5 × 1.765 − 3 = 5.8 m/s, where two ranges overlap.
  tab.type("Line", "115")
  wait(2s)
  expect tab.texts(css(".airspeed")) == ["5.8 m/s"]
  expect tab.texts(css(".bar.sounding")) == ["Hò", "Xự", "Mother"]
}

test "the keys work the line up to its ends, and the advice says how to put it right" {
  tab = take_off()
  expect tab.texts(css(".length, .mark")) == ["90 m", "90 m"]
  expect advice(tab) == ["Follow the dots, and fly along Xự."]
  tab.key_down("up")
  wait(1s)
  tab.key_up("up")
  expect tab.value("Line") == "120" and advice(tab) == ["Take in line to 90 m."]
  tab.key_down("down")
  wait(3s)
  expect tab.texts(css(".length, .mark")) == ["20 m", "90 m"]
  expect advice(tab) == ["Let out line to 90 m."] and tab.texts(css(".cue")) == ["↑ let out line"]
}

test "scrolling up lets out line" {
  tab = take_off()
  tab.scroll_by(css(".sky"), 0.0, -100.0)
  expect tab.value("Line") == "100"
}

test "a pause stops the kite and the clock, and forgets the keys that were held" {
  tab = take_off()
  wait(1500ms)
  tab.key_down("up")
  tab.press("escape")
  paused_at = kite_at(tab)
  wait(5s)
  expect kite_at(tab) == paused_at and tab.texts(role(:timer)) == ["0:01"]
  tab.click("Keep flying")
  wait(1s)
  expect kite_at(tab).y < paused_at.y and tab.texts(role(:timer)) == ["0:02"]
  expect tab.value("Line") == "90"
}

test "leaving the tab pauses the flight, and Escape goes back to it" {
  tab = take_off()
  tab.hide()
  tab.show()
  expect tab.is_visible("Keep flying")
  tab.press("escape")
  expect not tab.is_visible("Keep flying")
}

test "starting over puts back the kite, the line and the clock" {
  tab = take_off()
  tab.type("Line", "30")
  wait(3s)
  tab.click("Pause")
  tab.click("Start over")
  expect kite_at(tab).y == 690.0
    and tab.value("Line") == "90"
    and tab.texts(role(:timer)) == ["0:00"]
}
