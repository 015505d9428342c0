import test_tabs { BrowserTab, css, role, wait }
import ../helpers { Silent, fit, hear_the_tune, open_game, plucks_heard }

with test_tabs, Loudspeaker = Silent {}

fn sounding(tab: BrowserTab) -> List<Text> { tab.texts(css(".note.sounding")) }

test "an evening's tune is plucked in time, with a longer wait after a phrase" {
  tab = open_game()
  expect hear_the_tune(tab)
    == ["Xự 0", "Xang 500", "Xê 1000", "Xang 1500", "Xang 2300", "Xự 2800", "Hò 3300"]
  expect Loudspeaker.wake.calls.size == 1
  expect tab.attribute("Hear the tune", "aria-pressed") == "false"
}

test "the first screen plays the tune as it's arranged for the fitted flutes, if it can be" {
  tab = open_game()
  fit(tab, [:ho, :xang, :xe])
  expect hear_the_tune(tab)
    == ["Hò 0", "Xang 500", "Xê 1000", "Xang 1500", "Xang 2300", "Hò 2800", "Hò 3300"]
  tab.click("Xê")
  expect tab.is_disabled("Hear the tune")
}

test "a second press, another tune, other flutes or leaving the screen stops the tune" {
  tab = open_game()
  tab.click("Hear the tune")
  wait(700ms)
  expect sounding(tab) == ["Xang"]
  each(
    tab.click(each("Hear the tune", "The Buffalo Path", "Hò", "Fly freely", "Listen first")),
    tab.hide(),
  )
  expect sounding(tab) == []
  wait(3s)
  expect plucks_heard() == [:xu, :xang]
}

test "a tune that was stopped begins again from its first note" {
  tab = open_game()
  tab.click("Hear the tune")
  wait(700ms)
  tab.click("Hear the tune")
  expect hear_the_tune(tab)[..3] == ["Xự 0", "Xang 500", "Xê 1000"]
}

test "with the sound off, the tune is shown and not heard" {
  tab = open_game()
  tab.click("Hear the tune")
  tab.click("Turn sound off")
  wait(1200ms)
  expect sounding(tab) == ["Xê"] and plucks_heard() == [:xu]
}

test "a flute that's refused doesn't hide the note that's sounding" {
  tab = open_game()
  for name in ["Cống", "Hear the tune", "Líu"] { tab.click(name) }
  wait(700ms)
  expect sounding(tab) == ["Xang"] and tab.has_text(role(:status), "Take one off first.")
}
