// The lanterns that a flight lights, and how they're kept.
import test_tabs { css, wait }
import ./helpers { Silent, land, open_game, open_with, play_notes, songs_listed }
import ./rules/helpers as samples { tune_of }
import ./speaker { Loudspeaker }

with test_tabs, Loudspeaker = Silent {}

// This player wanders for a while, and meets one of the old trees.
test "a late finish after a mishap lights one lantern, which is kept for the evening that was flown" {
  set_time_limit(4m)
  tab = open_game()
  tab.click("The Buffalo Path")
  tab.click("Fly the tune")
  tab.type("Line", "20")
  wait(20s)
  play_notes(tab, 10)
  wait(3s)
  expect tab.texts(css(".lanterns li")).map(text => text.cut(':').0)
    == ["Lit", "Not lit", "Not lit"]
  tab.click("Choose an evening")
  expect tab.name_of(css("#won-buffalo")) == "1 of 3 lanterns"
    and tab.count(css(".lit.lantern")) == 1
}

test "landing early lights no lantern, and takes none away" {
  tab = open_game()
  tab.store(:local, "journal", `{"best":{"breeze":2}}`)
  tab.click("Fly the tune")
  play_notes(tab, 1)
  land(tab)
  expect tab.texts(css("h1")) == ["You landed after 1 of 7 notes"]
  expect tab.texts(css(".lanterns li"))
    == ["Not lit: Every note", "Not lit: Clear of trees and calms", "Not lit: Under 0:35"]
  expect not tab.is_visible("Next evening")
  tab.click("Choose an evening")
  expect tab.name_of(css("#won-breeze")) == "2 of 3 lanterns"
}

test "a flight lights the lanterns of its music, under any title, and of nothing else" {
  set_time_limit(4m)
  notes = "Xự Xang Xê Xang | Xang Xự Hò"
  tab = open_with([
    tune_of("Copy", text: notes),
    tune_of("Twin", text: notes),
    tune_of("Other sky", evening: :buffalo, text: notes),
    tune_of("Other ends", text: "Xự Xang Xê Xang Xang Xự Hò"),
    tune_of("Other note", text: "Xự Xang Ú Xang | Xang Xự Hò"),
  ])
  tab.store(:local, "journal", `{"best":{"moon":2}}`)
  tab.click("Copy")
  tab.click("Fly the tune")
  play_notes(tab, 7)
  wait(3s)
  expect tab.texts(css(".verdict p, h1")) == ["Copy", "You played the whole tune"]
  expect tab.count(css(".earned")) == 3 and not tab.is_visible("Next evening")
  tab.reload()
  expect songs_listed(tab) == ["Copy 3", "Twin 3", "Other sky 0", "Other ends 0", "Other note 0"]
  expect tab.count(css(".evening .lit")) == 2 and tab.count(css("#won-moon .lit")) == 2
}

test "an evening's lanterns don't show on a tune that copies it" {
  tab = open_with([tune_of("Copy", text: "Xự Xang Xê Xang | Xang Xự Hò")])
  tab.store(:local, "journal", `{"best":{"breeze":3}}`)
  expect songs_listed(tab) == ["Copy 0"] and tab.count(css("#won-breeze .lit")) == 3
}

test "lanterns outlast a new title, and come back with the music that won them" {
  tab = open_with([tune_of("Copy", text: "Xự Xang Xê Xang | Xang Xự Hò")])
  tab.store(:local, "journal", `{"best":{"music bcdCcbA.breeze":3}}`)
  for name in ["Copy", "Edit"] { tab.click(name) }
  tab.type("Title", "Morning")
  tab.click("Save")
  expect songs_listed(tab) == ["Morning 3"]
  for name in ["Edit", "Note 4, Xang, ends a phrase", "End of phrase", "Save"] { tab.click(name) }
  expect songs_listed(tab) == ["Morning 0"]
  for name in ["Edit", "Note 4, Xang", "End of phrase", "Save"] { tab.click(name) }
  expect songs_listed(tab) == ["Morning 3"]
}

test "a damaged journal is treated as an empty one" {
  tab = open_game()
  tab.store(:local, "journal", `{"best":7}`)
  tab.reload()
  expect tab.name_of(css("#won-breeze")) == "0 of 3 lanterns"
}
