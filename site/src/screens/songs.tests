import test_tabs { css, wait }
import ../helpers { Silent, chosen, fit, fitted, open_with, play_notes, songs_listed, status }
import ../rules/helpers as samples { tune_of }
import ../speaker { Loudspeaker }

with test_tabs, Loudspeaker = Silent {}

test "a tune is chosen like an evening, and brings its sky and its own flutes" {
  tab = open_with([tune_of("Storm", sky: :rain, text: "Hò Xự Xang | Xự Hò"), tune_of("Other")])
  expect songs_listed(tab) == ["Storm 0", "Other 0"] and chosen(tab) == ["First Breeze"]
  tab.click("Storm")
  expect chosen(tab) == ["Storm"] and fitted(tab) == ["Xang", "Xê", "Cống"]
  expect status(tab) == ["The tune: Xang Xê Cống Xê Xang"]
  expect tab.count(css("main.evening-rain")) == 1
  expect tab.count(css(".tree")) == 2 and tab.count(css(".calm")) == 1
}

test "refitting rearranges a tune and doesn't change it, and pressing it brings its flutes back" {
  tab = open_with([tune_of("Storm", sky: :rain, text: "Hò Xự Xang | Xự Hò")])
  stored = tab.stored(:local, "songbook")
  tab.click("Storm")
  fit(tab, [:cong, :liu, :u])
  expect status(tab) == ["The tune: Cống Líu Ú Líu Cống"]
  expect tab.stored(:local, "songbook") == stored
  tab.click("Storm")
  expect fitted(tab) == ["Xang", "Xê", "Cống"]
}

test "a flight lights the lanterns of its music, under any title, and of nothing else" {
  set_time_limit(4m)
  notes = "Xự Xang Xê Xang | Xang Xự Hò"
  tab = open_with([
    tune_of("Copy", text: notes),
    tune_of("Twin", text: notes),
    tune_of("Other sky", sky: :buffalo, text: notes),
    tune_of("Other ends", text: "Xự Xang Xê Xang Xang Xự Hò"),
    tune_of("Other note", text: "Xự Xang Ú Xang | Xang Xự Hò"),
  ])
  tab.store(:local, "journal", `{"best":{"moon":2}}`)
  tab.click("Copy")
  tab.click("Fly the tune")
  play_notes(tab, 7)
  wait(3s)
  expect tab.texts(css(".verdict p, h1")) == ["Copy", "You played the whole tune"]
  expect tab.count(css(".earned")) == 3 and not tab.is_visible("Next evening")
  tab.reload()
  expect songs_listed(tab) == ["Copy 3", "Twin 3", "Other sky 0", "Other ends 0", "Other note 0"]
  expect tab.count(css(".evening .lit")) == 2 and tab.count(css("#won-moon .lit")) == 2
}

test "an evening's lanterns don't show on a tune that copies it" {
  tab = open_with([tune_of("Copy", text: "Xự Xang Xê Xang | Xang Xự Hò")])
  tab.store(:local, "journal", `{"best":{"breeze":3}}`)
  expect songs_listed(tab) == ["Copy 0"] and tab.count(css("#won-breeze .lit")) == 3
}

test "a tune's flight is saved in a file that's named for the words of its title" {
  (title, name) = each(("Bèo & mây/2", "flute-kite-bèo-mây-2.wav"), ("🪁", "flute-kite-tune.wav"))
  tab = open_with([tune_of(title)])
  tab.click(title)
  tab.click("Fly the tune")
  wait(1s)
  for button in ["Pause", "Land and listen", "Save as WAV"] { tab.click(button) }
  wait(1s)
  expect tab.downloads().map(file => (file.name, file.body.size)) == [(name, 336_044)]
}

test "midnight leaves a tune chosen, with the flutes that were fitted for it" {
  tab = open_with([tune_of("Mine")])
  tab.click("Mine")
  tab.click("Cống")
  tab.hide()
  wait(24h)
  tab.show()
  wait(1s)
  expect chosen(tab) == ["Mine"] and fitted(tab) == ["Hò", "Xự", "Xang", "Cống"]
}
