import test_tabs { BrowserTab, css, open_blank_tab, open_tab, wait }
import ./helpers { Silent, button_names, fit, land, open_game, open_with, slider_end, write }
import ./rules/helpers as samples { tune_of }

with test_tabs, Loudspeaker = Silent {}

test "the page opens ready to fly" {
  tab = open_tab("/")
  expect tab.title() == "The Flute Kite’s Tune" and tab.is_focused("Fly the tune")
}

fn fits_across(tab: BrowserTab, width: Int) -> Bool {
  tab.bounding_boxes(css("button, h1, .bar, .beads, .roll, .to-beat"))
    .all(box => 0.0 <= box.x and box.x + box.width <= F64(width))
}

test "each screen fits a small phone" {
  set_time_limit(2m)
  tab = open_game()
  tab.resize(340, 640)
  tab.click("Harvest Moon")
  expect fits_across(tab, 340)
  tab.click("Fly the tune")
  expect fits_across(tab, 340)
  land(tab)
  expect fits_across(tab, 340)
}

test "a tune of 32 notes is written on a phone, and the pilot wins them all" {
  set_time_limit(4m)
  tab = open_game()
  tab.resize(390, 844)
  write(tab, "Long", "Harvest Moon", "Hò Xang Cống Ú | ".repeat(8))
  expect fits_across(tab, 390) and not tab.overflows_horizontally(css(".editor"))
  tab.click("Save")
  expect times_to_beat(tab) == ["Time to beat 3:53"]
  tab.click("Listen first")
  tab.type("Position", slider_end(tab))
  expect tab.count(css(".star")) == 32
}

test "all 32 beads are in view, and clear of each other, the clock and the buttons" {
  set_time_limit(4m)
  tab = open_blank_tab()

  // A touch screen has larger words and buttons, and a note that ends a phrase has a wider bead.
  if each(false, true) { tab.add_touch_screen() }
  tab.visit("/?tune=QQ.{each("aceG", "ACEG").repeat(8)}.moon")
  tab.click("Fly the tune")
  for (width, height) in [(390, 844), (340, 640), (667, 375), (1280, 800)] {
    tab.resize(width, height)
    beads = tab.bounding_boxes(css(".bead"))
    others = beads + tab.bounding_boxes(css("[role=timer], .to-beat, button, .tally"))
    expect beads.size == 32 and fits_across(tab, width)
    for bead in beads {
      expect bead.width >= 8.0 and bead.x + bead.width <= F64(width)
      expect 0.0 <= bead.y <= F64(height) / 3.0
      expect others.count(other => other.overlaps(bead)) == 1
    }
  }
}

test "the widest title fits a small phone, wherever it's shown" {
  set_time_limit(2m)
  title = "W".repeat(40)
  tab = open_with([tune_of(title, evening: :rain)])
  tab.resize(340, 640)
  tab.click(title)
  expect fits_across(tab, 340) and not tab.overflows_horizontally(css(".planner"))
  tab.click("Delete")
  expect not tab.overflows_horizontally(css("dialog"))
  for name in ["Cancel", "Edit"] { tab.click(name) }
  expect fits_across(tab, 340) and not tab.overflows_horizontally(css(".editor"))
  for name in ["Cancel", "Listen first"] { tab.click(name) }
  expect not tab.overflows_horizontally(css(".verdict"))
  expect not tab.bounding_box(css(".verdict bdi")).overlaps(tab.bounding_box("Turn sound off"))
  tab.resize(667, 375)
  expect tab.is_visible(title)
}

// Whether it's in the planner's view, and not behind its buttons.
fn is_in_sight(tab: BrowserTab, target: Str) -> Bool {
  box = tab.bounding_box(target)
  tab.bounding_box(css(".planner")).y <= box.y + 1.0
    and box.y + box.height <= tab.bounding_box(css(".planner footer")).y + 1.0
}

test "the first screen opens at its top, and scrolls only to show a tune" {
  set_time_limit(2m)
  tab = open_with(List.filled_by(50, number => tune_of("Tune {number}")))
  (width, height) = each((390, 844), (340, 640), (1280, 800))
  tab.resize(width, height)
  tab.visit("/?tune=QQ")
  expect is_in_sight(tab, css("h1")) and is_in_sight(tab, css(".problem"))
  tab.visit("/?tune=QQ.abC.rain")
  expect is_in_sight(tab, "Keep it")
  for name in ["Tune 40", "Edit", "Save"] { tab.click(name) }
  expect is_in_sight(tab, "Tune 40") and is_in_sight(tab, "Edit")
  tab.click("Hear the tune")
  expect is_in_sight(tab, css("#the-tune"))
}

test "a button that leaves the player on the same screen keeps the focus" {
  set_time_limit(3m)
  tab = open_game()
  way_in: Text? = each(none, "Fly the tune", "Listen first")
  if way_in is some(name) { tab.click(name) }
  (names, buttons) = (button_names(tab), tab.count(css("button")))
  pressed = names[each(0..names.size)].replace(", on", "")
  tab.press_in(pressed, "enter")
  if tab.count(css("button")) != buttons { return }

  // The button may have another name for a while, or for good.
  focused = css("button:focus, [role=switch]:focus")
  expect tab.count(focused) == 1
  new_name = tab.name_of(focused)
  expect new_name == pressed or not names.has(new_name)
  wait(200ms)
  expect [new_name, pressed].has(tab.name_of(focused))
}

fn times_to_beat(tab: BrowserTab) -> List<Text> { tab.texts(css(".to-beat")) }

test "Harvest Moon's time to beat is shown before, during and after a flight" {
  tab = open_game()
  tab.click("Harvest Moon")
  expect times_to_beat(tab) == ["Time to beat 1:39"]
  tab.click("Fly the tune")
  wait(1s)
  expect times_to_beat(tab) == ["Time to beat 1:39"]
  land(tab)
  expect tab.texts(css(".lanterns li"))[2] == "Not lit: Under 1:39"
}

test "there's no time to beat in a free flight, or without a course" {
  tab = open_game()
  tab.click("Harvest Moon")
  expect times_to_beat(tab).size == 1
  tab.click("Fly freely")
  expect times_to_beat(tab) == []
  land(tab)
  expect not tab.screen().contains("1:39")
  tab.click("Choose an evening")
  fit(tab, [:xu, :xang])
  expect times_to_beat(tab) == []
}

test "the time that's shown beforehand is the one that the lantern asks for" {
  set_time_limit(3m)
  tab = open_game()
  evenings = tab.texts(css(".evening .title"))
  tab.click(evenings[each(0..evenings.size)])
  if each(false, true) { tab.click("Xê") }
  promised = times_to_beat(tab)
  tab.click("Fly the tune")
  expect times_to_beat(tab) == promised
  land(tab)
  expect promised == [tab.texts(css(".lanterns li"))[2].replace("Not lit: Under", "Time to beat")]
}

test "a damaged journal is treated as an empty one" {
  tab = open_game()
  tab.store(:local, "journal", `{"best":7}`)
  tab.reload()
  expect tab.name_of(css("#won-breeze")) == "0 of 3 lanterns"
}
