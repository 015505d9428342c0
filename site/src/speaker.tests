import test_tabs { wait }
import ./helpers { Silent, chord_heard, take_off }

with test_tabs, Loudspeaker = Silent {}

test "the flutes that are heard follow the airspeed, and stop for a pause" {
  tab = take_off()
  expect Loudspeaker.wake.calls.size == 1 and chord_heard().is_empty()
  wait(2s)
  expect chord_heard() == [:ho, :mother]
  tab.click("Pause")
  expect chord_heard().is_empty()
  tab.click("Keep flying")
  expect chord_heard() == [:ho, :mother]
}

test "turning the sound off lasts until it's turned on again" {
  tab = take_off()
  wait(2s)
  tab.click("Turn sound off")
  expect chord_heard().is_empty()

  // A page that's unloaded in flight hushes its loudspeaker, and by then a fake one can't answer.
  tab.click("Pause")
  tab.reload()
  tab.click("Fly the tune")
  wait(2s)
  expect chord_heard().is_empty()
  tab.click("Turn sound on")
  expect chord_heard() == [:ho, :mother]
}
