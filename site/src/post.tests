import test_tabs { BrowserTab, css, open_tab, role, wait }
import ./helpers {
  Silent, chosen, fit, fitted, notes_shown, open_game, open_with, play_notes, songs_listed, status,
  write,
}
import ./rules/helpers as samples { tune_of }
import ./speaker { Loudspeaker }

with test_tabs, Loudspeaker = Silent {}

const title = "Bèo & mây #1 <b>100%+</b>"
const notes = "Hò Xang Cống Xang Cống Xê Xang Xự Hò | Hò Xang Cống Xang Cống Xê Líu"
const pond = tune_of(title, evening: :lotus, text: notes)

fn address_of(tune: Tune) -> Text { "/?tune={code_of(tune)}" }

test "a link carries the tune as it's written to a browser that has never seen the page" {
  sender = open_game()
  write(sender, title, "Lotus Pond", notes)
  sender.click("Save")
  fit(sender, [:ho, :xang, :xe, :cong, :liu])
  sender.click("Copy link")
  copied = sender.copied() else panic("nothing was copied")
  expect copied.starts_with("http") and copied.ends_with(address_of(pond))

  friend = open_tab(address_of(pond), browser: "friend")
  expect chosen(friend) == [title] and friend.is_enabled("Fly the tune")
  expect fitted(friend) == ["Hò", "Xự", "Xang", "Xê", "Cống"]
  expect friend.count(css("main.evening-lotus")) == 1
  expect songs_listed(friend) == [] and friend.stored(:local, "songbook") is none
  friend.click("Keep it")
  expect songs_listed(friend) == ["{title} 0"] and not friend.is_visible("Keep it")
  expect friend.address() == "/" and friend.is_focused("Fly the tune")
  friend.visit(address_of(pond))
  friend.click("Keep it")
  expect songs_listed(friend) == ["{title} 0"]
  friend.click("Edit")
  expect friend.value("Title") == title and notes_shown(friend) == "{notes} |"
  expect friend.attribute("Lotus Pond", "aria-pressed") == "true"
}

test "the README's link opens Steps" {
  tab = open_tab("/?tune=U3RlcHM.abCbA.lotus")
  expect chosen(tab) == ["Steps"] and status(tab) == ["The tune: Hò Xự Xang Xự Hò"]
  expect tab.count(css("main.evening-lotus")) == 1 and tab.is_enabled("Fly the tune")
  tab.click("Keep it")
  expect songs_listed(tab) == ["Steps 0"]
}

test "a tune that's kept leaves other music that has its title" {
  tab = open_with([tune_of(title)])
  tab.visit(address_of(pond))
  tab.click("Keep it")
  expect tab.texts(css(".songs small")) == ["Lotus Pond, 16 notes", "First Breeze, 3 notes"]
}

test "lanterns that are won before a tune is kept still count, and aren't in its link" {
  set_time_limit(4m)
  tune = tune_of("Copy", text: "Xự Xang Xê Xang | Xang Xự Hò")
  tab = open_game()
  tab.visit(address_of(tune))
  tab.click("Fly the tune")
  play_notes(tab, 7)
  wait(3s)
  tab.click("Choose an evening")
  expect tab.name_of(css("#won-offer")) == "3 of 3 lanterns" and songs_listed(tab) == []
  for name in ["Keep it", "Copy link"] { tab.click(name) }
  expect songs_listed(tab) == ["Copy 3"] and (tab.copied() else "").ends_with(address_of(tune))
}

test "a tune that can't be kept says why, and is offered until it can be" {
  tab = open_with(List.filled_by(50, number => tune_of("Tune {number}")))
  tab.visit(address_of(pond))
  tab.click("Keep it")
  expect tab.has_text(css(".toasts"), "The songbook holds 50 tunes, and is full.")
  for name in ["Tune 0", "Delete", "Delete it"] { tab.click(name) }
  tab.set_storage_full(true)
  tab.click("Keep it")
  expect tab.has_text(css(".toasts"), "This browser wouldn’t store the tune.")
  expect songs_listed(tab).size == 49
  tab.set_storage_full(false)
  tab.click("Keep it")
  expect songs_listed(tab)[..2] == ["{title} 0", "Tune 1 0"] and chosen(tab) == [title]
}

fn says_it_cant_be_read(tab: BrowserTab) -> Bool {
  tab.texts(role(:alert)).any(text => text.starts_with("This link can’t be read."))
}

test "a link that's cut short opens no tune, and the page says so" {
  set_time_limit(4m)
  tab = open_with([tune_of("Mine")])
  (address, stored) = (address_of(pond), tab.stored(:local, "songbook"))
  for size in reverse 1..address.size {
    tab.visit(address[..size])
    if size >= "/?tune=".size { expect says_it_cant_be_read(tab) }
    expect chosen(tab) == ["First Breeze"] and tab.is_enabled("Fly the tune")
    expect not tab.is_visible("Keep it") and tab.stored(:local, "songbook") == stored
  }

  expect not says_it_cant_be_read(tab)
}

test "a link that's damaged or breaks the limits is told of, until the player moves on" {
  tab = open_tab("/?tune={each("QQ.abaB.rain", "QQ.abC.tonight", "%ff%", "QQ.abC.rain%00")}")
  expect says_it_cant_be_read(tab) and status(tab) == ["The tune: Xự Xang Xê Xang Xang Xự Hò"]
  for name in ["Write a tune", "Cancel"] { tab.click(name) }
  expect not says_it_cant_be_read(tab)
}
