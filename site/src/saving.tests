// "Save as WAV", as a player uses it. What's in the file is tested in music/.
import codec
import sha256
import test_tabs { wait }
import ./helpers { Silent, land, open_game, open_with, take_off }
import ./rules/helpers as samples { tune_of }
import ./speaker { Loudspeaker }

with test_tabs, Loudspeaker = Silent {}

// One second of flight and 2.5 of echo, at 96,000 bytes a second, follow a header of 44.
test "a flight is saved as a sound file" {
  tab = take_off()
  wait(1s)
  land(tab)
  tab.click("Save as WAV")
  wait(1s)
  expect tab.downloads().map(file => (file.name, file.body.size))
    == [("flute-kite-breeze.wav", 336_044)]
  expect tab.is_enabled("Save as WAV")
}

test "a tune's flight is saved in a file that's named for the words of its title" {
  (title, name) = each(("Bèo & mây/2", "flute-kite-bèo-mây-2.wav"), ("🪁", "flute-kite-tune.wav"))
  tab = open_with([tune_of(title)])
  tab.click(title)
  tab.click("Fly the tune")
  wait(1s)
  land(tab)
  tab.click("Save as WAV")
  wait(1s)
  expect tab.downloads().map(file => (file.name, file.body.size)) == [(name, 336_044)]
}

test "the short piece has a file of its own, and leaves the whole flight's as it was" {
  set_time_limit(3m)
  tab = open_game()
  tab.click("Listen first")
  for _ in 0..3 {
    // The switch is changed while the file is being made.
    for name in ["Save as WAV", "Just the tune"] { tab.click(name) }
    wait(1s)
  }

  files = tab.downloads()
  expect files.map(file => file.name)
    == ["flute-kite-breeze.wav", "flute-kite-breeze-just-the-tune.wav", "flute-kite-breeze.wav"]
  is_same = files[2].body == files[0].body
  expect files[1].body.size == 44 + 10_700 * 96 and is_same
}

// Only a change to the sound should change these.
test "a short piece's file stays the same, byte for byte" {
  set_time_limit(3m)
  (title, size, digest) = each(
    ("First Breeze", 1_027_244, "2b8ca44bf22d753b"),
    ("Harvest Moon", 2_006_444, "eb43da7d5da90bc7"),
    ("Steps", 835_244, "d024c4702a80ceb5"),
  )
  tab = open_with([tune_of("Steps", evening: :lotus, text: "Hò Xự Xang | Xự Hò")])
  for name in [title, "Listen first", "Just the tune", "Save as WAV"] { tab.click(name) }
  wait(1s)
  file = tab.downloads()[0].body
  expect (file.size, codec.hex(sha256.sha256(file)[..8])) == (size, digest)
}

test "Save as WAV keeps the focus, and does nothing more for a press while it's saving" {
  set_time_limit(2m)
  tab = open_game()
  tab.click("Listen first")
  tab.press_in("Save as WAV", "enter")
  expect tab.is_focused("Saving…")
  tab.press("enter")
  wait(1s)
  expect tab.downloads().size == 1 and tab.is_focused("Save as WAV")
}

test "holding Enter on Save as WAV saves one file" {
  tab = take_off()
  land(tab)
  tab.focus("Save as WAV")
  tab.key_down("enter")
  wait(1s)
  tab.key_repeat("enter")
  wait(1s)
  expect tab.downloads().size == 1
}

test "the focus stays where the player moves it during a save" {
  tab = take_off()
  land(tab)
  tab.press_in("Save as WAV", "enter")
  tab.press("tab")
  wait(1s)
  expect tab.downloads().size == 1 and tab.is_focused("Fly again")
}
