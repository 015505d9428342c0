import test_tabs { css }
import ../helpers { Silent, chosen, fit, fitted, open_game, open_with, songs_listed, status, write }
import ../rules/helpers as samples { tune_of }
import ../speaker { Loudspeaker }

with test_tabs, Loudspeaker = Silent {}

test "a tune is chosen like an evening, and brings its sky and its own flutes" {
  tab = open_with([tune_of("Storm", evening: :rain, text: "Hò Xự Xang | Xự Hò"), tune_of("Other")])
  expect songs_listed(tab) == ["Storm 0", "Other 0"] and chosen(tab) == ["First Breeze"]
  tab.click("Storm")
  expect chosen(tab) == ["Storm"] and fitted(tab) == ["Xang", "Xê", "Cống"]
  expect status(tab) == ["The tune: Xang Xê Cống Xê Xang"]
  expect tab.count(css("main.evening-rain")) == 1
  expect tab.count(css(".tree")) == 2 and tab.count(css(".calm")) == 1
}

test "refitting rearranges a tune and doesn't change it, and pressing it brings its flutes back" {
  tab = open_with([tune_of("Storm", evening: :rain, text: "Hò Xự Xang | Xự Hò")])
  stored = tab.stored(:local, "songbook")
  tab.click("Storm")
  fit(tab, [:cong, :liu, :u])
  expect status(tab) == ["The tune: Cống Líu Ú Líu Cống"]
  expect tab.stored(:local, "songbook") == stored
  tab.click("Storm")
  expect fitted(tab) == ["Xang", "Xê", "Cống"]
}

test "a new tune goes to the top, unless its title and music are there already" {
  tab = open_with([tune_of("B"), tune_of("A")])
  write(tab, "A", "First Breeze", "Hò Xự Xang")
  tab.click("Save")
  expect songs_listed(tab) == ["B 0", "A 0"] and chosen(tab) == ["A"]
  write(tab, "A", "First Breeze", "Hò Xự Xê")
  tab.click("Save")
  expect songs_listed(tab) == ["A 0", "B 0", "A 0"] and chosen(tab) == ["A"]
}

test "a tune is deleted after a question, and another with its title stays" {
  tab = open_with([tune_of("A", evening: :moon), tune_of("B"), tune_of("A")])
  tab.click(css(".song.evening-moon"))
  tab.click("Delete")
  expect tab.has_text(css("dialog"), "Delete “A”?")
  tab.click("Cancel")
  expect songs_listed(tab).size == 3 and tab.is_focused("Delete")
  for name in ["Delete", "Delete it"] { tab.click(name) }
  expect chosen(tab) == ["First Breeze"] and tab.is_focused("Write a tune")
  tab.reload()
  expect songs_listed(tab) == ["B 0", "A 0"] and tab.count(css(".song.evening-moon")) == 0
}

test "two tabs that change the songbook at once lose none of each other's tunes" {
  (one, other) = (open_with([tune_of("B"), tune_of("A")]), open_game())
  for tab in [one, other] {
    for name in ["A", "Edit"] { tab.click(name) }
  }

  one.type("Title", "One")
  other.type("Title", "Other")
  for tab in [one, other] { tab.click("Save") }
  for name in ["B", "Delete"] { one.click(name) }
  for name in ["B", "Edit", "Xê", "Save"] { other.click(name) }
  one.click("Delete it")
  for tab in [one, other] { expect songs_listed(tab) == ["Other 0", "B 0", "One 0"] }
}

test "a tab that hasn't heard of another's tune doesn't save over it" {
  tab = open_with([tune_of("Theirs")])
  theirs = tab.stored(:local, "songbook")
  tab.store(:local, "songbook", none)
  write(tab, "Mine", "First Breeze", "Hò Xự Xê")
  tab.store(:local, "songbook", theirs, is_heard: false)
  tab.click("Save")
  expect songs_listed(tab) == ["Mine 0", "Theirs 0"]
}

test "a damaged songbook shows what can be read, and is set aside at the next save" {
  tab = open_with([tune_of("B", evening: :moon), tune_of("A")])
  damaged = (tab.stored(:local, "songbook") else "").replace("moon", "fog")
  tab.store(:local, "songbook", damaged)
  write(tab, "C", "First Breeze", "Hò Xự Xê")
  tab.click("Save")
  expect songs_listed(tab) == ["C 0", "A 0"] and tab.stored(:local, "songbook.unread") == damaged
}

test "a tune stays if the browser won't store its deletion, and the page says so" {
  tab = open_with([tune_of("A")])
  tab.set_storage_full(true)
  for name in ["A", "Delete", "Delete it"] { tab.click(name) }
  expect tab.has_text(css(".toasts"), "This browser wouldn’t change the songbook.")
  expect songs_listed(tab) == ["A 0"] and chosen(tab) == ["A"]
}
