import test_tabs { BrowserTab, becomes_true, css, role, wait }
import ../helpers { Silent, kite_at, open_game, percent_held, play_notes, take_off }
import ../speaker { Loudspeaker }

with test_tabs, Loudspeaker = Silent {}

fn advice(tab: BrowserTab) -> List<Text> { tab.texts(role(:status)) }

// Straight up on 90 m of line, in a wind of 5 m/s, the airspeed is 5 × 1.59 − 3 = 4.95 m/s. At two
// seconds a gust adds 0.01 or 0.02.
test "the gauge shows the airspeed, and lights just the flutes whose ranges hold it" {
  tab = take_off()
  expect tab.texts(css(".bar")) == ["Hò", "Xự", "Xang", "Xê", "Mother", "Father"]
  expect tab.count(css(".bar.sounding")) == 0 and tab.texts(css(".bar.due")) == ["Xự"]
  wait(2s)
  expect tab.texts(css(".airspeed")) == ["5.0 m/s"]
  expect tab.texts(css(".bar.sounding")) == ["Hò", "Mother"]
  expect tab.count(css(".pipe.sounding")) == 1 and tab.count(css(".pipe.sounding.flute-ho")) == 1

  // On 115 m it's 5 × 1.765 − 3 = 5.8 m/s, where two ranges overlap.
  tab.type("Line", "115")
  wait(2s)
  expect tab.texts(css(".airspeed")) == ["5.8 m/s"]
  expect tab.texts(css(".bar.sounding")) == ["Hò", "Xự", "Mother"]
}

test "the keys work the line up to its ends, and the advice says how to put it right" {
  tab = take_off()
  expect tab.texts(css(".length, .mark")) == ["90 m", "90 m"]
  expect advice(tab) == ["Follow the dots, and fly along Xự."]
  tab.key_down("up")
  wait(1s)
  tab.key_up("up")
  expect tab.value("Line") == "120" and advice(tab) == ["Take in line to 90 m."]
  tab.key_down("down")
  wait(3s)
  expect tab.texts(css(".length, .mark")) == ["20 m", "90 m"]
  expect advice(tab) == ["Let out line to 90 m."] and tab.texts(css(".cue")) == ["↑ let out line"]
}

test "scrolling up lets out line" {
  tab = take_off()
  tab.scroll_by(css(".sky"), 0.0, -100.0)
  expect tab.value("Line") == "100"
}

// test/real_wheel.mjs asks the same of the wheel.
test "a key doesn't work the line while Ctrl, Meta or Alt is held" {
  tab = take_off()
  held = each("ctrl", "meta", "alt", "shift")
  tab.key_down(held)
  tab.key_down(each("up", "down", "w", "s"))
  wait(500ms)
  expect (tab.value("Line") == "90") == (held != "shift")
}

test "a pause stops the kite and the clock, and forgets the keys that were held" {
  tab = take_off()
  wait(1500ms)
  tab.key_down("up")
  tab.press("escape")
  paused_at = kite_at(tab)
  wait(5s)
  expect kite_at(tab) == paused_at and tab.texts(role(:timer)) == ["0:01"]
  tab.click("Keep flying")
  wait(1s)
  expect kite_at(tab).y < paused_at.y and tab.texts(role(:timer)) == ["0:02"]
  expect tab.value("Line") == "90"
}

test "leaving the tab pauses the flight, and Escape goes back to it" {
  tab = take_off()
  tab.hide()
  tab.show()
  expect tab.is_visible("Keep flying")
  tab.press("escape")
  expect not tab.is_visible("Keep flying")
}

test "starting over puts back the kite, the line and the clock" {
  tab = take_off()
  tab.type("Line", "30")
  wait(3s)
  tab.click("Pause")
  tab.click("Start over")
  expect kite_at(tab).y == 690.0
    and tab.value("Line") == "90"
    and tab.texts(role(:timer)) == ["0:00"]
}

test "a flight that's given up from the pause menu leaves the next one unpaused" {
  tab = take_off()
  tab.click("Pause")
  tab.click("Choose an evening")
  tab.click("Fly the tune")
  wait(1s)
  expect not tab.is_visible("Keep flying") and kite_at(tab).y < 650.0
}

// The scale runs from 2 to 17 m/s. Xự's range is 5.35 to 7.45, and the kite climbs at about 4.96.
test "the bars and the needle stand at their airspeeds" {
  set_time_limit(2m)
  tab = take_off()
  wait(2s)
  (scale, bar, needle) = (
    tab.bounding_box(css(".scale")),
    tab.bounding_box(css(".bar.flute-xu")),
    tab.bounding_box(css(".needle")),
  )
  speeds = [bar.x, bar.x + bar.width, needle.x + needle.width / 2.0].map(
    x => (2.0 + 15.0 * (x - scale.x) / scale.width).to_fixed(2)
  )
  expect speeds[..2] == ["5.35", "7.45"] and speeds[2] is "4.96" | "4.97"
}

test "the reel's mark and the ribbons move on with the melody" {
  set_time_limit(2m)
  tab = take_off()
  play_notes(tab, 4)
  expect tab.is_visible("4 of 7 notes")
    and tab.texts(css(".bar.due, .due .tag")) == ["Xang", "Xang"]
  expect tab.texts(css(".length, .mark")) == ["90 m", "50 m"]
    and advice(tab) == ["Take in line to 50 m."]
}

// On this line, the straight climb from the launch crosses the end of Harvest Moon's first ribbon.
test "the ring fills while a note is held, and is gone when the note breaks" {
  tab = open_game()
  tab.click("Harvest Moon")
  tab.click("Fly the tune")
  tab.type("Line", "50")
  expect becomes_true(5s, () => tab.count(css(".hold")) == 1)
  before = percent_held(tab)
  wait(200ms)
  expect percent_held(tab) == before + 20 and advice(tab) == ["Hold Xự…"]
  tab.type("Line", "20")
  expect becomes_true(1s, () => tab.count(css(".hold")) == 0)
  expect tab.is_visible("0 of 16 notes")
}

test "the beads show the melody, with a long one at the end of each phrase" {
  tab = take_off()
  expect tab.count(css(".bead")) == 7 and tab.count(css(".bead.long")) == 2
  expect tab.count(css(".bead.long.flute-xang:nth-child(4), .bead.long.flute-ho:nth-child(7)")) == 2
}

test "a flight stays paused while Escape is held down" {
  tab = take_off()
  tab.key_down("escape")
  tab.key_repeat("escape")
  expect tab.is_visible("Keep flying")
}

test "a key that opens or leaves the pause menu does no more for being held" {
  set_time_limit(2m)
  tab = take_off()
  var names: List<Text> = ["Pause"]
  if each(false, true) {
    tab.press_in("Pause", "enter")
    names = tab.texts(css("dialog button"))
  }

  tab.focus(names[each(0..names.size)])
  key = each("enter", "escape", "space")
  tab.key_down(key)
  after_press = tab.screen()
  tab.key_repeat(key)
  expect tab.screen() == after_press
}
