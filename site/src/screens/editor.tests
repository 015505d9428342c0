import test_tabs { BrowserTab, css, wait }
import ../helpers {
  Silent, chosen, fit, fitted, hear_the_tune, notes_shown, open_game, open_with, pick_notes,
  plucks_heard, songs_listed, status, write,
}
import ../rules/helpers as samples { tune_of }
import ../speaker { Loudspeaker }

with test_tabs, Loudspeaker = Silent {}

fn complaints(tab: BrowserTab) -> List<Text> { tab.texts(css("[role=alert] p")) }
fn marks(tab: BrowserTab) -> List<Text> { tab.texts(css(".moved")) }

test "a tune is written, heard, saved and chosen, and is there after a reload" {
  tab = open_game()
  write(tab, "  Copy ", "First Breeze", "Xự Xang Xê Xang | Xang Xự Hò")
  expect plucks_heard() == [:xu, :xang, :xe, :xang, :xang, :xu, :ho]
  expect Loudspeaker.wake.calls.size == 7
  expect notes_shown(tab) == "Xự Xang Xê Xang | Xang Xự Hò |" and marks(tab) == []
  expect tab.is_visible("Its own flutes are Hò, Xự, Xang, Xê.")
  in_time: List<Text> = [
    "Xự 0", "Xang 500", "Xê 1000", "Xang 1500", "Xang 2300", "Xự 2800", "Hò 3300",
  ]
  expect hear_the_tune(tab) == in_time
  tab.click("Save")
  expect chosen(tab) == ["Copy"] and fitted(tab) == ["Hò", "Xự", "Xang", "Xê"]
  expect tab.texts(css(".to-beat")) == ["Time to beat 0:35"] and hear_the_tune(tab) == in_time
  tab.reload()
  expect songs_listed(tab) == ["Copy 0"]
}

test "the editor plucks a note as it's written, and the first screen as it's moved" {
  set_time_limit(120s)
  tab = open_game()
  write(
    tab,
    "Pond",
    "Lotus Pond",
    "Hò Xang Cống Xang Cống Xê Xang Xự Hò | Hò Xang Cống Xang Cống Xê Líu",
  )
  expect marks(tab) == ["→Cống"] and tab.is_visible("Note 16, Líu, ends a phrase, flown as Cống")
  expect hear_the_tune(tab).last() == "Líu 7800"
  tab.click("Save")
  expect fitted(tab) == ["Hò", "Xự", "Xang", "Xê", "Cống"]
  expect hear_the_tune(tab).last() == "Cống 7800"
  fit(tab, [:ho, :xang, :xe, :cong, :liu])
  expect status(tab)
    == ["The tune: Hò Xang Cống Xang Cống Xê Xang Hò Hò Hò Xang Cống Xang Cống Xê Líu"]
  tab.click("Edit")
  expect notes_shown(tab)
    == "Hò Xang Cống Xang Cống Xê Xang Xự Hò | Hò Xang Cống Xang Cống Xê Líu |"
}

test "a new tune begins under the sky of what's chosen, and Enter in its title saves it" {
  (title, evening) = each(
    ("Before the Rain", "Before the Rain"),
    ("Tonight", "First Breeze"),
    ("Steps", "Lotus Pond"),
  )
  tab = open_with([tune_of("Steps", evening: :lotus, text: "Hò Xự Xang | Xự Hò")])
  for name in [title, "Write a tune"] { tab.click(name) }
  expect tab.name_of(css(".skies [aria-pressed=true]")) == evening
  pick_notes(tab, "Hò Xự Xang")
  tab.type("Title", "Dusk")
  tab.press("enter")
  expect songs_listed(tab) == ["Dusk 0", "Steps 0"] and chosen(tab) == ["Dusk"]
}

test "the marks and the picture follow the sky" {
  tab = open_game()
  write(tab, "Low", "Before the Rain", "Hò Xự Xang | Xự Hò")
  expect marks(tab) == ["→Xang", "→Xê", "→Cống", "→Xê", "→Xang"]
  expect tab.count(css("main.evening-rain")) == 1 and tab.count(css(".calm")) == 1
  tab.click("Lotus Pond")
  expect marks(tab) == []
  expect tab.count(css("main.evening-lotus")) == 1 and tab.count(css(".calm")) == 2
  tab.click("Save")
  expect status(tab) == ["The tune: Hò Xự Xang Xự Hò"]
}

test "a note is changed, inserted, marked and removed in the middle of a tune" {
  tab = open_game()
  write(tab, "A", "First Breeze", "Hò Xự Xang")
  tab.click("Note 2, Xự")
  expect tab.is_visible("Change note 2 to") and plucks_heard().last() == :xu
  pick_notes(tab, "Xê |")
  tab.click("Insert before")
  expect tab.is_visible("Insert before note 2")
  pick_notes(tab, "Cống Hò")
  expect notes_shown(tab) == "Hò Cống Hò Xê | Xang |"
  tab.click("Note 1, Hò")
  tab.click("Remove")
  tab.click("Add at the end")
  pick_notes(tab, "Xự")
  expect notes_shown(tab) == "Cống Hò Xê | Xang Xự |"
}

test "changing the tune or leaving the editor stops it, but moving in it doesn't" {
  tab = open_game()
  write(tab, "A", "First Breeze", "Hò Xự Xang Xê")
  tab.click("Note 1, Hò")
  tab.click("Hear the tune")
  wait(700ms)
  pressed = each("Insert before", "Remove", "End of phrase", "Lotus Pond", "Save")
  tab.click(pressed)
  wait(3s)
  expect plucks_heard()[5..].size == (if pressed == "Insert before" { 4 } else { 2 })
}

test "a tune outside the limits isn't saved, and the editor says why" {
  tab = open_game()
  write(tab, "Two", "First Breeze", "Hò Xự Hò Xự")
  expect complaints(tab) == []
  tab.click("Save")
  expect complaints(tab) == ["A tune needs at least 3 different notes."]
  tab.click("Xang")
  expect complaints(tab) == []
  tab.type("Title", "   ")
  tab.click("Save")
  expect complaints(tab) == ["A tune needs a title."]
  tab.type("Title", "ố".repeat(41))
  tab.click("Save")
  expect complaints(tab) == ["A title has 40 characters at most, and this one has 41."]
  expect tab.stored(:local, "songbook") is none
  tab.type("Title", "ố".repeat(40))
  tab.click("Save")
  expect chosen(tab) == ["ố".repeat(40)]
}

test "the editor takes no 33rd note" {
  tab = open_game()
  write(tab, "Long", "Harvest Moon", "Hò Xang Cống Ú | ".repeat(8) + "Xê")
  expect complaints(tab) == ["A tune has 32 notes at most."] and plucks_heard().size == 32
  expect notes_shown(tab) == "Hò Xang Cống Ú | ".repeat(8).trim()
}

test "a full songbook refuses a new tune, which stays in the editor, but takes an edit" {
  tab = open_with(List.filled_by(50, number => tune_of("Tune {number}")))
  stored = tab.stored(:local, "songbook")
  write(tab, "New", "First Breeze", "Hò Xự | Xê")
  tab.click("Save")
  expect complaints(tab) == ["The songbook holds 50 tunes, and is full. Delete one to make room."]
  expect notes_shown(tab) == "Hò Xự | Xê |" and tab.stored(:local, "songbook") == stored
  for name in ["Cancel", "Leave", "Tune 7", "Edit", "Xê", "Save"] { tab.click(name) }
  expect songs_listed(tab) == List.filled_by(50, number => "Tune {number} 0")
  expect chosen(tab) == ["Tune 7"] and status(tab) == ["The tune: Hò Xự Xang Xê"]
}

test "a tune that the browser won't store isn't listed, and can be saved later" {
  tab = open_with([tune_of("Old")])
  write(tab, "New", "First Breeze", "Hò Xự Xê")
  tab.set_storage_full(true)
  tab.click("Save")
  expect complaints(tab) == ["This browser wouldn’t store the tune."]
  tab.set_storage_full(false)
  if each(false, true) {
    tab.click("Save")
    expect songs_listed(tab) == ["New 0", "Old 0"]
  } else {
    for name in ["Cancel", "Leave"] { tab.click(name) }
    expect songs_listed(tab) == ["Old 0"]
    write(tab, "Later", "First Breeze", "Hò Xự Xê")
    tab.click("Save")
    expect songs_listed(tab) == ["Later 0", "Old 0"]
  }
}

test "leaving the editor asks first if anything that would be saved has changed" {
  tab = open_with([tune_of("Old")])
  for name in ["Old", "Edit"] { tab.click(name) }
  each(tab.type("Title", "New"), tab.click(each("Lotus Pond", "Remove", "Ú")))
  before = notes_shown(tab)
  tab.click("Cancel")
  expect tab.has_text(css("dialog"), "Leave without saving?")
  tab.click("Keep writing")
  expect notes_shown(tab) == before
  for name in ["Cancel", "Leave", "Edit"] { tab.click(name) }
  expect tab.value("Title") == "Old" and notes_shown(tab) == "Hò Xự Xang |"
  for name in ["Ú", "Remove", "Note 1, Hò", "Cancel"] { tab.click(name) }
  expect chosen(tab) == ["Old"]
}

test "a reload asks first only while there's something to lose" {
  tab = open_game()
  way_there = each("", "Hò", "Hò,Cancel,Leave", "Hò,Xự,Xê,Save")
  tab.click("Write a tune")
  if way_there != "" {
    tab.type("Title", "A")
    for name in way_there.split(',') { tab.click(name) }
  }

  tab.reload()
  expect tab.browser_messages().has("Leave site?") == (way_there == "Hò")
}

fn press_all(tab: BrowserTab, keys: Str) {
  for key in keys.words() { tab.press(key) }
}

test "a tune is written by keys alone, and the title's field keeps its own keys" {
  tab = open_game()
  tab.press_in("Write a tune", "enter")
  press_all(tab, "tab e 1 i 2 backspace left tab tab tab enter")
  expect tab.value("Title") == "e1i" and notes_shown(tab) == ""
  press_all(tab, "1 2 e 3 7 backspace 4 left left")
  expect notes_shown(tab) == "Hò Xự | Xang Xê |" and tab.is_focused("Note 3, Xang")
  press_all(tab, "5 i 6 right right")
  expect notes_shown(tab) == "Hò Xự | Líu Cống Xê |" and tab.is_focused("Note 5, Xê, ends a phrase")
  press_all(tab, "left left tab tab space")
  expect notes_shown(tab) == "Hò Xự | Xự Cống Xê |"
  press_all(tab, "tab ".repeat(9) + "enter")
  expect chosen(tab) == ["e1i"] and tab.count(css("main.evening-lotus")) == 1
}

test "the keys reach both ends of a full tune" {
  tab = open_game()
  tab.click("Write a tune")
  press_all(tab, "1 2 3 4 ".repeat(8) + "right")
  expect tab.is_focused("Note 32, Xê, ends a phrase")
  press_all(tab, "left ".repeat(33) + "backspace 2")
  expect notes_shown(tab).starts_with("Xự Xự Xang Xê Hò") and tab.is_focused("Note 2, Xự")
}
