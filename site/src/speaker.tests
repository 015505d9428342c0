import test_tabs { css, wait }
import ./helpers { Silent, button_names, chord_heard, fit, land, open_game, plucks_heard, take_off }
import ./music/synth { Breath, Synth }
import ./rules/flutes { Flute }

with test_tabs, Loudspeaker = Silent {}

test "the flutes that are heard follow the airspeed, and stop for a pause" {
  tab = take_off()
  expect Loudspeaker.wake.calls.size == 1 and chord_heard().is_empty()
  wait(2s)
  expect chord_heard() == [:ho, :mother]
  tab.click("Pause")
  expect chord_heard().is_empty()
  tab.click("Keep flying")
  expect chord_heard() == [:ho, :mother]
}

test "turning the sound off lasts until it's turned on again" {
  tab = take_off()
  wait(2s)
  tab.click("Turn sound off")
  expect chord_heard().is_empty()

  // A page that's unloaded in flight hushes its loudspeaker, and by then a fake one can't answer.
  tab.click("Pause")
  tab.reload()
  tab.click("Fly the tune")
  wait(2s)
  expect chord_heard().is_empty()
  tab.click("Turn sound on")
  expect chord_heard() == [:ho, :mother]
}

// The first tenth of a second from a synthesizer that's been given these breaths in turn.
fn sound_after(breaths: [Breath?]) -> List<F32> {
  var synth = Synth(8000.0), samples = List.filled(1600, F32(0.0))
  for breath in breaths { synth.blow(breath) }
  synth.fill(edit samples)
  samples
}

// The synthesizer glides only between breaths that are at most 100 ms apart.
test "each breath of a flight, and of its playback, has the time of its frame" {
  tab = take_off()
  wait(1s)
  land(tab)
  tab.click("Play it back")
  wait(2s)
  times = Loudspeaker.blow.calls.filter_map(call => call.args.breath?.clock_ms)
  expect times
    == List.filled_by(11, frame => frame * 100) + List.filled_by(10, frame => frame * 100)
}

test "leaving a playback for a flight, or moving within it, sounds no flutes on the way" {
  tab = open_game()
  tab.click("Before the Rain")
  tab.click("Listen first")
  wait(5s)
  expect chord_heard().has(:cong)
  playing = Loudspeaker.blow.calls.size - 1
  each(tab.click("Fly it yourself"), tab.type("Position", "0"), tab.type("Position", "12000"))
  breaths = Loudspeaker.blow.calls[playing..].map(call => call.args.breath)
  expect not chord_heard().has(:cong)
  is_fresh = sound_after(breaths) == sound_after(breaths[breaths.size - 1..])
  expect is_fresh
}

// Straight up on 120 m of line, in a wind of 6 m/s, the airspeed is 6 × 1.8 − 3 = 7.8 m/s. That's
// in the range of Xang, which this evening's own kite carries.
test "a flight and its playback sound the flutes that the player fitted, in the evening's wind" {
  middle = each(Flute.xang, Flute.xu)
  chord: List<Flute> = if middle == :xang { [:xang, :mother] } else { [:mother] }
  tab = open_game()
  tab.click("Lotus Pond")
  fit(tab, [:ho, middle, :cong])
  tab.click(each("Fly the tune", "Fly freely"))
  tab.type("Line", "120")
  wait(3s)
  expect chord_heard() == chord
  land(tab)
  tab.click("Play it back")
  wait(2800ms)
  expect chord_heard() == chord
}

test "a playback that's left for a flight is heard no more" {
  tab = open_game()
  tab.click("Listen first")
  wait(1s)
  tab.click("Fly it yourself")
  tab.click("Pause")
  wait(12s)
  expect chord_heard().is_empty() and plucks_heard().is_empty()
}

test "with the sound off, nothing is plucked" {
  tab = open_game()
  tab.click("Turn sound off")
  tab.click("Cống")
  tab.click("Listen first")
  wait(12s)
  expect tab.count(css(".star")) >= 2 and plucks_heard().is_empty() and chord_heard().is_empty()
}

test "whatever is first to make a sound wakes the loudspeaker" {
  tab = open_game()
  expect Loudspeaker.wake.calls.is_empty()
  tab.click(each("Cống", "Listen first", "Fly freely"))
  expect Loudspeaker.wake.calls.size == 1
}

test "a playback plucks each note as its star appears" {
  tab = open_game()
  tab.click("Listen first")
  for _ in 0..120 {
    wait(100ms)
    expect plucks_heard().size == tab.count(css(".star"))
  }

  expect plucks_heard().size >= 2
}

// A phone hides the page for a call, and suspends its sound.
test "going back to a flight after a call wakes the loudspeaker" {
  tab = take_off()
  tab.hide()
  tab.show()
  each(tab.click("Keep flying"), tab.press("escape"))
  expect Loudspeaker.wake.calls.size == 2
}

fn is_blowing() -> Bool { Loudspeaker.blow.calls.last()?.args.breath is not none }

test "on every silent screen, any button that starts a sound wakes the loudspeaker" {
  set_time_limit(3m)
  tab = open_game()
  way_there = each(
    "Hò",
    "Fly the tune,Pause",
    "Fly the tune,Turn sound off",
    "Fly the tune,Pause,Land and listen",
    "Listen first,Pause",
    "Listen first,Turn sound off",
  )
  for name in way_there.split(',') {
    tab.click(name)
    wait(200ms)
  }

  expect not is_blowing() and plucks_heard().is_empty()
  (wakes, names) = (Loudspeaker.wake.calls.size, button_names(tab))
  tab.click(names[each(0..names.size)])
  if is_blowing() or not plucks_heard().is_empty() { expect Loudspeaker.wake.calls.size > wakes }
}
