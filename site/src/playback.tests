// Playing a flight back, whole or as just its tune.
import test_tabs { BrowserTab, css, role, wait }
import ./helpers {
  Silent, chord_heard, kite_at, land, open_game, play_notes, plucks_heard, take_off, write,
}
import ./music/helpers as sounds { strength }
import ./music/synth { Synth }
import ./rules/flutes { Flute }
import ./rules/helpers as samples { breeze_plucks }

with test_tabs, Loudspeaker = Silent {}

const switch = "Just the tune"

fn clock(tab: BrowserTab) -> Text { tab.texts(role(:timer)).join("") }
fn verdict(tab: BrowserTab) -> List<Text> { tab.texts(css("h1, .lanterns li")) }

// Plays the piece to its end, and gives each pluck with its time, as in "Xự 1000".
fn play_through(tab: BrowserTab) -> List<Text> {
  var heard = List<Text>(), ms = 0
  before = plucks_heard().size
  tab.click("Play it back")
  while tab.is_visible("Pause") {
    wait(100ms)
    ms += 100
    for flute in plucks_heard()[before + heard.size..] { heard.push("{flute.label} {ms}") }
    expect tab.count(css(".star")) == heard.size
  }

  heard
}

test "playback goes where the kite went, and can be paused and moved" {
  tab = take_off()
  wait(3150ms)
  landed_at = kite_at(tab)
  land(tab)
  expect kite_at(tab).distance_to(landed_at) < 5.0 and tab.count(css(".whole-path")) == 1
  tab.click("Play it back")
  expect kite_at(tab).y == 690.0 and tab.count(css(".whole-path")) == 0
  wait(1500ms)
  expect chord_heard() == [:ho, :mother]
  tab.click("Pause")
  wait(5s)
  expect chord_heard().is_empty() and tab.texts(role(:timer)) == ["0:01 / 0:03"]
  tab.type("Position", "2400")
  expect tab.texts(role(:timer)) == ["0:02 / 0:03"] and landed_at.y < kite_at(tab).y < 500.0
  tab.click("Play it back")
  expect tab.texts(role(:timer)) == ["0:02 / 0:03"] and chord_heard() == [:ho, :mother]
}

test "a flight that's landed at once can still be played" {
  tab = take_off()
  land(tab)
  tab.click("Play it back")
  wait(1s)
  expect tab.texts(role(:timer)) == ["0:00 / 0:00"] and tab.is_visible("Play it back")
}

test "the example plays the tune, and falls silent when it's left or hidden" {
  tab = open_game()
  tab.click("Listen first")
  wait(12s)
  expect plucks_heard()[..2] == [:xu, :xang] and not chord_heard().is_empty()
  tab.hide()
  expect chord_heard().is_empty()
  tab.show()
  tab.click("Play it back")
  tab.click("Choose an evening")
  expect chord_heard().is_empty()
}

test "the switch stops the example, and leaves its seven notes in 8.2 s" {
  tab = open_game()
  tab.click("Listen first")
  wait(2s)
  expect not tab.is_checked(switch) and clock(tab) == "0:02 / 0:29" and not chord_heard().is_empty()
  tab.click(switch)
  wait(1s)
  expect tab.is_checked(switch) and clock(tab) == "0:08 / 0:08" and chord_heard().is_empty()
  expect play_through(tab) == breeze_plucks and tab.count(css(".whole-path")) == 1
}

test "turning it off stops the short piece, and the whole flight is played from its beginning" {
  tab = open_game()
  for name in ["Listen first", switch, "Play it back"] { tab.click(name) }
  wait(3s)
  tab.click(switch)
  expect clock(tab) == "0:29 / 0:29" and chord_heard().is_empty()
  tab.click("Play it back")
  expect clock(tab) == "0:00 / 0:29" and kite_at(tab).y == 690.0
}

// Both ears of what the loudspeaker was asked for from this call on, at 8,000 samples a second.
fn sound_from(call: Int) -> List<F32> {
  var synth = Synth(8000.0), tenth = List.filled(1600, F32(0.0)), sound = List<F32>()
  for blown in Loudspeaker.blow.calls[call..] {
    synth.blow(blown.args.breath)
    synth.fill(edit tenth)
    sound.extend(tenth)
  }

  sound
}

test "a tune of the player's own is played in one breath, and saved under its title" {
  set_time_limit(4m)
  tab = open_game()
  write(tab, "Steps", "Lotus Pond", "Hò Xự Xang | Xự Hò")
  for name in ["Save", "Fly the tune"] { tab.click(name) }
  play_notes(tab, 5)
  wait(3s)
  tab.click(switch)
  call = Loudspeaker.blow.calls.size
  expect play_through(tab) == ["Hò 1000", "Xự 2000", "Xang 3600", "Xự 4600", "Hò 6200"]

  // The two ears add up to the same wherever the kite is.
  sound = sound_from(call).chunks(2).map(ears => F64(ears[0] + ears[1]) / 2.0)
  for ms in 300..6100 by 10 {
    expect strength(sound[8 * ms..][..320], Flute.mother.hertz, 8000.0) > 0.055
  }

  tab.click("Save as WAV")
  wait(1s)
  expect tab.downloads().map(file => (file.name, file.body.size))
    == [("flute-kite-steps-just-the-tune.wav", 44 + 8700 * 96)]
}

test "a broken try is left out, and the lanterns still tell of the whole flight" {
  set_time_limit(4m)
  tab = take_off()
  play_notes(tab, 1, then_hold: 50)
  tab.key_down("left")
  wait(20s)
  tab.key_up("left")
  expect tab.is_visible("1 of 7 notes")
  play_notes(tab, 7)
  wait(3s)
  (told, journal) = (verdict(tab), tab.stored(:local, "journal"))
  expect told[1].starts_with("Lit: Every note, in ") and told[3] == "Not lit: Under 0:35"
  tab.click(switch)
  expect verdict(tab) == told and play_through(tab) == breeze_plucks
  tab.click(switch)
  expect verdict(tab) == told and tab.stored(:local, "journal") == journal
}

test "landing halfway through the fourth note leaves three" {
  set_time_limit(2m)
  tab = take_off()
  play_notes(tab, 3, then_hold: 50)
  land(tab)
  tab.click(switch)
  expect play_through(tab) == breeze_plucks[..3] and clock(tab) == "0:03 / 0:03"
  expect tab.texts(css("h1")) == ["You landed after 3 of 7 notes"]
}

test "there's no switch without a credited note" {
  tab = open_game()
  for name in ["Listen first", switch, "Choose an evening"] { tab.click(name) }
  tab.click(each("Fly freely", "Fly the tune"))
  wait(1s)
  land(tab)
  expect not tab.is_visible(switch) and clock(tab) == "0:01 / 0:01"
}

test "the switch is off whenever a playback opens" {
  set_time_limit(2m)
  tab = take_off()
  for way_out in ["Fly again", "Choose an evening"] {
    play_notes(tab, 1)
    land(tab)
    expect not tab.is_checked(switch) and clock(tab) != "0:01 / 0:01"
    tab.click(switch)
    expect clock(tab) == "0:01 / 0:01"
    tab.click(way_out)
  }

  tab.click("Listen first")
  expect not tab.is_checked(switch) and clock(tab) == "0:00 / 0:29"
}

test "the switch is just before the play button, and keeps the focus when the space bar changes it" {
  tab = open_game()
  tab.click("Listen first")
  tab.press("shift+tab")
  for length in ["0:08", "0:29"] {
    tab.press("space")
    expect tab.is_focused(switch) and clock(tab) == "{length} / {length}"
  }
}
