import test_tabs { BrowserTab, css, role, wait }
import ../helpers {
  Silent, chord_heard, chosen, fit, kite_at, land, open_game, play_notes, plucks_heard, take_off,
}
import ../speaker { Loudspeaker }

with test_tabs, Loudspeaker = Silent {}

fn number(tab: BrowserTab, selector: Str, name: Str) -> Int {
  tab.attribute(css(selector), name)?.to_int() else panic("it has no such number")
}

test "a tune that's flown by the keys is credited, and plays back note for note" {
  set_time_limit(4m)
  tab = take_off()
  play_notes(tab, 7)
  expect tab.is_visible("7 of 7 notes") and tab.count(css(".star")) == 7
  expect plucks_heard() == [:xu, :xang, :xe, :xang, :xang, :xu, :ho]
  wait(3s)
  expect tab.texts(css("h1")) == ["You played the whole tune"] and chord_heard().is_empty()
  expect ["xe", "xang", "xu", "ho"].map(name => tab.count(css(".flute-{name} .credit")))
    == [1, 3, 2, 1]
  expect 1600 <= number(tab, ".flute-ho .credit", "width") < 1620

  // The last note is won 2.4 s before the flight ends.
  won_ms = number(tab, ".flute-ho .credit", "x") + number(tab, ".flute-ho .credit", "width")
  expect tab.attribute(css(".lane.flute-ho"), "viewBox") == "0 0 {won_ms + 2400} 10"

  expect tab.count(css(".earned")) == 3

  tab.click("Play it back")
  expect tab.count(css(".star")) == 0
  wait(1m)
  expect plucks_heard()[7..] == plucks_heard()[..7]
  expect tab.is_visible("Play it back") and chord_heard().is_empty()

  tab.click("Next evening")
  expect tab.texts(css(".evening[aria-pressed=true] .title")) == ["The Buffalo Path"]
  tab.reload()
  expect tab.count(css("#won-breeze .lit")) == 3 and tab.count(css(".lit.lantern")) == 3
}

test "Harvest Moon leads on to Tonight, and Tonight to no other evening" {
  set_time_limit(6m)
  tab = open_game()
  for name in ["Harvest Moon", "Fly the tune"] { tab.click(name) }
  play_notes(tab, 16)
  wait(3s)
  tab.click("Next evening")
  expect chosen(tab) == ["Tonight"]
  tab.click("Fly the tune")
  play_notes(tab, 12)
  wait(3s)
  expect tab.texts(css("h1")) == ["You played the whole tune"]
    and not tab.is_visible("Next evening")
}

// This player wanders for a while, and meets one of the old trees.
test "a late finish after a mishap lights one lantern, which is kept for the evening that was flown" {
  set_time_limit(4m)
  tab = open_game()
  tab.click("The Buffalo Path")
  tab.click("Fly the tune")
  tab.type("Line", "20")
  wait(20s)
  play_notes(tab, 10)
  wait(3s)
  expect tab.texts(css(".lanterns li")).map(text => text.cut(':').0)
    == ["Lit", "Not lit", "Not lit"]
  tab.click("Choose an evening")
  expect tab.name_of(css("#won-buffalo")) == "1 of 3 lanterns"
    and tab.count(css(".lit.lantern")) == 1
}

test "landing early lights no lantern, and takes none away" {
  tab = open_game()
  tab.store(:local, "journal", `{"best":{"breeze":2}}`)
  tab.click("Fly the tune")
  play_notes(tab, 1)
  land(tab)
  expect tab.texts(css("h1")) == ["You landed after 1 of 7 notes"]
  expect tab.texts(css(".lanterns li"))
    == ["Not lit: Every note", "Not lit: Clear of trees and calms", "Not lit: Under 0:35"]
  expect not tab.is_visible("Next evening")
  tab.click("Choose an evening")
  expect tab.name_of(css("#won-breeze")) == "2 of 3 lanterns"
}

// From rest the airspeed closes on 4.95 m/s with a lag of 0.24 s. So it reaches Mother's 2.6 after
// 0.18 s and Hò's 3.95 after 0.38 s, and each shows from the next frame.
test "the roll shows when each flute sounded" {
  tab = take_off()
  wait(3150ms)
  land(tab)
  expect tab.texts(css("h1")) == ["You landed after 0 of 7 notes"]
  expect tab.texts(css(".roll .name")) == ["Xê", "Xang", "Xự", "Hò", "Mother", "Father"]
  expect tab.count(css(".span")) == 2 and tab.count(css(".credit")) == 0
  expect number(tab, ".flute-mother .span", "x") == 200
    and number(tab, ".flute-ho .span", "x") == 400
  expect tab.texts(role(:timer)) == ["0:03 / 0:03"]
  expect tab.attribute(css(".lane.flute-ho"), "viewBox") == "0 0 3150 10"
  expect tab.count(css(".whole-path .flute-ho")) == 1 and tab.count(css(".whole-path path")) == 2
  tab.type("Position", "1800")
  expect (tab.attribute(css(".playhead"), "style") else "").contains("left: 57.14")
}

test "playback goes where the kite went, and can be paused and moved" {
  tab = take_off()
  wait(3150ms)
  landed_at = kite_at(tab)
  land(tab)
  expect kite_at(tab).distance_to(landed_at) < 5.0 and tab.count(css(".whole-path")) == 1
  tab.click("Play it back")
  expect kite_at(tab).y == 690.0 and tab.count(css(".whole-path")) == 0
  wait(1500ms)
  expect chord_heard() == [:ho, :mother]
  tab.click("Pause")
  wait(5s)
  expect chord_heard().is_empty() and tab.texts(role(:timer)) == ["0:01 / 0:03"]
  tab.type("Position", "2400")
  expect tab.texts(role(:timer)) == ["0:02 / 0:03"] and landed_at.y < kite_at(tab).y < 500.0
  tab.click("Play it back")
  expect tab.texts(role(:timer)) == ["0:02 / 0:03"] and chord_heard() == [:ho, :mother]
}

test "a flight that's landed at once can still be played" {
  tab = take_off()
  land(tab)
  tab.click("Play it back")
  wait(1s)
  expect tab.texts(role(:timer)) == ["0:00 / 0:00"] and tab.is_visible("Play it back")
}

test "the example plays the tune, and falls silent when it's left or hidden" {
  tab = open_game()
  tab.click("Listen first")
  wait(12s)
  expect plucks_heard()[..2] == [:xu, :xang] and not chord_heard().is_empty()
  tab.hide()
  expect chord_heard().is_empty()
  tab.show()
  tab.click("Play it back")
  tab.click("Choose an evening")
  expect chord_heard().is_empty()
}

test "Fly again repeats a free flight, but after the example it flies the tune" {
  tab = open_game()
  tab.click("Fly freely")
  land(tab)
  expect tab.texts(css("h1")) == ["A tune of your own"]
  tab.click("Fly again")
  expect tab.is_visible("Free flight")
  land(tab)
  tab.click("Choose an evening")
  tab.click("Listen first")
  tab.click("Fly it yourself")
  expect tab.is_visible("0 of 7 notes")
}

test "night ends a flight after five minutes" {
  set_time_limit(5m)
  tab = take_off()
  tab.type("Line", "20")
  wait(301s)
  expect tab.texts(css("h1")) == ["Night fell after 0 of 7 notes"]
  expect tab.texts(role(:timer)) == ["5:00 / 5:00"]
}

// One second of flight and 2.5 of echo, at 96,000 bytes a second, follow a header of 44.
test "a flight is saved as a sound file" {
  tab = take_off()
  wait(1s)
  land(tab)
  tab.click("Save as WAV")
  wait(1s)
  expect tab.downloads().map(file => (file.name, file.body.size))
    == [("flute-kite-breeze.wav", 336_044)]
  expect tab.is_enabled("Save as WAV")
}

test "Save as WAV keeps the focus, and does nothing more for a press while it's saving" {
  set_time_limit(2m)
  tab = open_game()
  tab.click("Listen first")
  tab.press_in("Save as WAV", "enter")
  expect tab.is_focused("Saving…")
  tab.press("enter")
  wait(1s)
  expect tab.downloads().size == 1 and tab.is_focused("Save as WAV")
}

test "holding Enter on Save as WAV saves one file" {
  tab = take_off()
  land(tab)
  tab.focus("Save as WAV")
  tab.key_down("enter")
  wait(1s)
  tab.key_repeat("enter")
  wait(1s)
  expect tab.downloads().size == 1
}

test "the focus stays where the player moves it during a save" {
  tab = take_off()
  land(tab)
  tab.press_in("Save as WAV", "enter")
  tab.press("tab")
  wait(1s)
  expect tab.downloads().size == 1 and tab.is_focused("Fly again")
}

// A test's clock starts on 2027-03-01.
fn open_tonight(day_of_march: Int) -> BrowserTab {
  tab = open_game()
  tab.hide()
  wait(24h * (day_of_march - 1))
  tab.show()
  tab.click("Tonight")
  tab
}

// The pilot's last note comes 2.4 s before her flight ends, and the time to beat is a quarter more.
test "on 2027-03-14, tonight can be finished on Hò, Xang and Ú, and has a time that can be missed" {
  set_time_limit(2m)
  tab = open_tonight(14)
  fit(tab, [:ho, :xang, :u])
  tab.click("Listen first")
  expect tab.texts(role(:timer)) == ["0:00 / 0:57"]
  tab.type("Position", "56000")
  expect tab.count(css(".star")) == 12
  tab.click("Fly it yourself")
  land(tab)
  expect tab.texts(css(".lanterns li"))[2] == "Not lit: Under 1:09"
}

// On this night the first layout is given up, and the next one moves the second ribbon.
test "the player is given the course that the pilot flew" {
  tab = open_tonight(24)
  fit(tab, [:xu, :xang, :cong])
  tab.click("Listen first")
  shown = tab.attribute(css(".next .lane"), "d") else panic("there's no second ribbon")
  tab.click("Fly it yourself")
  expect tab.attribute(css(".next .lane"), "d") == shown
}
