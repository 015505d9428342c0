import test_tabs { wait }
import ./helpers { Silent, chord_heard, open_game, take_off }
import ./music/synth { Breath, Synth }

with test_tabs, Loudspeaker = Silent {}

test "the flutes that are heard follow the airspeed, and stop for a pause" {
  tab = take_off()
  expect Loudspeaker.wake.calls.size == 1 and chord_heard().is_empty()
  wait(2s)
  expect chord_heard() == [:ho, :mother]
  tab.click("Pause")
  expect chord_heard().is_empty()
  tab.click("Keep flying")
  expect chord_heard() == [:ho, :mother]
}

test "turning the sound off lasts until it's turned on again" {
  tab = take_off()
  wait(2s)
  tab.click("Turn sound off")
  expect chord_heard().is_empty()

  // A page that's unloaded in flight hushes its loudspeaker, and by then a fake one can't answer.
  tab.click("Pause")
  tab.reload()
  tab.click("Fly the tune")
  wait(2s)
  expect chord_heard().is_empty()
  tab.click("Turn sound on")
  expect chord_heard() == [:ho, :mother]
}

// The first tenth of a second from a synthesizer that's been given these breaths in turn.
fn sound_after(breaths: [Breath?]) -> List<F32> {
  var synth = Synth(8000.0), samples = List.filled(1600, F32(0.0))
  for breath in breaths { synth.blow(breath) }
  synth.fill(edit samples)
  samples
}

// The synthesizer glides only between breaths that are at most 100 ms apart.
test "each breath of a flight, and of its playback, has the time of its frame" {
  tab = take_off()
  wait(1s)
  tab.click("Pause")
  tab.click("Land and listen")
  tab.click("Play it back")
  wait(2s)
  times = Loudspeaker.blow.calls.filter_map(call => call.args.breath?.clock_ms)
  expect times
    == List.filled_by(11, frame => frame * 100) + List.filled_by(10, frame => frame * 100)
}

test "leaving a playback for a flight, or moving within it, sounds no flutes on the way" {
  tab = open_game()
  tab.click("Before the Rain")
  tab.click("Listen first")
  wait(5s)
  expect chord_heard().has(:cong)
  playing = Loudspeaker.blow.calls.size - 1
  each(tab.click("Fly it yourself"), tab.type("Position", "0"), tab.type("Position", "12000"))
  breaths = Loudspeaker.blow.calls[playing..].map(call => call.args.breath)
  expect not chord_heard().has(:cong)
  is_fresh = sound_after(breaths) == sound_after(breaths[breaths.size - 1..])
  expect is_fresh
}
