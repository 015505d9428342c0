import test_tabs { css, open_blank_tab, role, wait }
import ../helpers {
  Silent, chord_heard, fit, fitted, kite_at, open_game, plucks_heard, slider_end, status,
}
import ../speaker { Loudspeaker }

with test_tabs, Loudspeaker = Silent {}

test "the pilot flies behind the first screen, in silence" {
  tab = open_game()
  before = kite_at(tab)
  wait(5s)
  expect kite_at(tab) != before and chord_heard().is_empty() and plucks_heard().is_empty()
}

test "with reduced motion the kite behind the first screen stands still, but the example flies" {
  set_time_limit(2m)
  tab = open_blank_tab()
  tab.set_reduced_motion(true)
  tab.visit("/")
  before = kite_at(tab)
  wait(1s)
  expect kite_at(tab) == before
  tab.click("Listen first")
  at_launch = kite_at(tab)
  wait(1s)
  expect kite_at(tab) != at_launch
}

test "an evening brings its own wind, flutes, tune and obstacles" {
  tab = open_game()
  expect tab.texts(css(".evening small"))[..5]
    == ["5.0 m/s", "4.3 m/s", "6.0 m/s", "8.5 m/s", "6.8 m/s"]
  expect status(tab) == ["The tune: Xự Xang Xê Xang Xang Xự Hò"]
  expect tab.texts(css(".flute small")) == ["C4", "D4", "F4", "G4", "A4", "too calm", "too calm"]
  tab.click("Before the Rain")
  expect fitted(tab) == ["Xang", "Xê", "Cống", "Líu", "Ú"]
  expect tab.texts(css(".flute small")) == ["too windy", "too windy", "F4", "G4", "A4", "C5", "D5"]
  tab.click("Fly the tune")
  expect tab.texts(css(".ribbon")) == ["Cống", "Líu", "Ú"] and tab.is_visible("0 of 14 notes")
  expect tab.count(css(".tree")) == 2 and tab.count(css(".calm")) == 1
}

test "the tune follows the flutes, but not one that the wind can't reach" {
  tab = open_game()
  tab.click("Xự")
  tab.click("Ú")
  expect fitted(tab) == ["Hò", "Xang", "Xê", "Ú"] and plucks_heard() == [:u]
  expect status(tab) == ["The tune: Hò Xang Xê Xang Xang Hò Hò"]
  tab.click("Fly the tune")
  expect tab.texts(css(".ribbon")) == ["Hò", "Xang", "Xê"]
  expect tab.texts(css(".bar")) == ["Hò", "Xang", "Xê", "Ú", "Mother", "Father"]
}

test "a sixth flute is refused, with a reason" {
  tab = open_game()
  tab.click("Cống")
  tab.click("Líu")
  expect fitted(tab).size == 5 and tab.is_visible("5 of 5")
  expect status(tab) == ["The kite carries 5 flutes at most. Take one off first."]
  tab.click("The Buffalo Path")
  expect status(tab) == ["The tune: Hò Xự Xang Xang Xê Xang Xự Xang Xự Hò"]
}

test "with too few flutes there's no tune, but the kite can still be flown" {
  tab = open_game()
  for name in ["Hò", "Xự", "Ú"] { tab.click(name) }
  expect tab.is_disabled("Fly the tune")
  expect status(tab) == ["A tune needs at least 3 flutes that this wind can reach."]
  tab.click("Fly freely")
  expect tab.is_visible("Free flight") and tab.count(css(".ribbon")) == 0
}

// In this wind Xự is out of reach, though it wouldn't be in one that's a little lighter.
test "a hard wind keeps a low flute out of the tune" {
  tab = open_game()
  tab.click("Before the Rain")
  fit(tab, [:xu, :cong, :u])
  expect tab.is_disabled("Fly the tune") and tab.is_disabled("Listen first")
  tab.click("Líu")
  expect status(tab) == ["The tune: Cống Líu Ú Ú Líu Cống Cống Cống Ú Líu Cống Cống Cống Cống"]
}

test "Harvest Moon is still a tune on the three highest flutes, and keeps its lanterns" {
  set_time_limit(2m)
  tab = open_game()
  tab.store(:local, "journal", `{"best":{"moon":2}}`)
  tab.click("Harvest Moon")
  fit(tab, [:cong, :liu, :u])
  expect status(tab)
    == ["The tune: Cống Líu Líu Líu Ú Líu Líu Cống Líu Líu Cống Cống Cống Líu Cống Cống"]
  expect tab.name_of(css("#won-moon")) == "2 of 3 lanterns"
  tab.click("Listen first")
  tab.type("Position", slider_end(tab))
  expect tab.count(css(".star")) == 16
}

test "the kite isn't called full once the evening's own four flutes are back" {
  tab = open_game()
  for name in ["Cống", "Líu", "First Breeze"] { tab.click(name) }
  expect tab.is_visible("4 of 5") and status(tab) == ["The tune: Xự Xang Xê Xang Xang Xự Hò"]
}

test "whatever changes the flutes after a refusal, the tune is shown again" {
  set_time_limit(2m)
  tab = open_game()
  for name in ["Cống", "Líu"] { tab.click(name) }
  (full_kit, names) = (fitted(tab), tab.texts(css(".evening .title, .flute b")))
  tab.click(names[each(0..names.size)])
  expect status(tab)[0].starts_with("The tune: ") == (fitted(tab) != full_kit)
}

test "a flute's range is shown to the keyboard, as it is to the mouse" {
  set_time_limit(2m)
  tab = open_game()
  each(tab.press("shift+tab"), tab.hover("Ú"))
  wait(1s)
  expect tab.texts(role(:tooltip)) == ["D5, from 12.3 to 14.4 m/s"]
}
