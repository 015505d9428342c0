// Whether each screen fits its window. These all run in Chromium.
import test_tabs { BoundingBox, BrowserTab, css, open_blank_tab, wait }
import ./helpers { Silent, land, open_game, open_with, play_notes, slider_end, write }
import ./rules/geometry { at }
import ./rules/helpers as samples { tune_of }
import ./rules/link { code_of }
import ./rules/sky
import ./speaker { Loudspeaker }

with test_tabs, Loudspeaker = Silent {}

// A part of the window that something has to keep within.
data View { left: F64 = 0.0, top: F64 = 0.0, right: F64, bottom: F64 }

fn View.shows(self, box: BoundingBox) -> Bool {
  @left <= box.x and box.x + box.width <= @right and @top <= box.y and box.y + box.height <= @bottom
}

fn View.shows_all(self, boxes: [BoundingBox]) -> Bool { boxes.all(box => @shows(box)) }

fn window(width: Int, height: Int) -> View { View { right: F64(width), bottom: F64(height) } }

// All that scrolling up and down can bring into a window.
fn column(width: Int) -> View { View { top: -1e6, right: F64(width), bottom: 1e6 } }

// The planner above its buttons, give or take the pixel by which a browser scrolls.
fn planner_view(tab: BrowserTab) -> View {
  (planner, footer) = (tab.bounding_box(css(".planner")), tab.bounding_box(css(".planner footer")))
  View { top: planner.y - 1.0, right: planner.x + planner.width, bottom: footer.y + 1.0 }
}

// A playback's window below its heading, and above the piano roll or beside it.
fn sky_view(tab: BrowserTab) -> View {
  (heading, roll) = (tab.bounding_box(css(".verdict")), tab.bounding_box(css(".roll")))
  (screen, top) = (tab.bounding_box(css("main")), heading.y + heading.height)
  if roll.x >= heading.x + heading.width {
    View { top, right: roll.x, bottom: screen.height }
  } else {
    View { top, right: screen.width, bottom: roll.y }
  }
}

fn main_parts(tab: BrowserTab) -> List<BoundingBox> {
  tab.bounding_boxes(css("button, h1, .bar, .beads, .roll, .to-beat"))
}

test "each screen fits a small phone" {
  set_time_limit(2m)
  tab = open_game()
  tab.resize(340, 640)
  tab.click("Harvest Moon")
  expect column(340).shows_all(main_parts(tab))
  tab.click("Fly the tune")
  expect column(340).shows_all(main_parts(tab))
  land(tab)
  expect column(340).shows_all(main_parts(tab))
}

test "a tune of 32 notes is written on a phone, and the pilot wins them all" {
  set_time_limit(4m)
  tab = open_game()
  tab.resize(390, 844)
  write(tab, "Long", "Harvest Moon", "Hò Xang Cống Ú | ".repeat(8))
  expect column(390).shows_all(main_parts(tab)) and not tab.overflows_horizontally(css(".editor"))
  tab.click("Save")
  expect tab.texts(css(".to-beat")) == ["Time to beat 3:53"]
  tab.click("Listen first")
  tab.type("Position", slider_end(tab))
  expect tab.count(css(".star")) == 32
}

test "all 32 beads are in view, and clear of each other, the clock and the buttons" {
  set_time_limit(4m)
  tab = open_blank_tab()

  // A touch screen has larger words and buttons, and a note that ends a phrase has a wider bead.
  if each(false, true) { tab.add_touch_screen() }
  tab.visit("/?tune=QQ.{each("aceG", "ACEG").repeat(8)}.moon")
  tab.click("Fly the tune")
  for (width, height) in [(390, 844), (340, 640), (667, 375), (1280, 800)] {
    tab.resize(width, height)
    beads = tab.bounding_boxes(css(".bead"))
    others = beads + tab.bounding_boxes(css("[role=timer], .to-beat, button, .tally"))
    expect beads.size == 32 and column(width).shows_all(main_parts(tab))
    for bead in beads {
      expect bead.width >= 8.0 and bead.x + bead.width <= F64(width)
      expect 0.0 <= bead.y <= F64(height) / 3.0
      expect others.count(other => other.overlaps(bead)) == 1
    }
  }
}

test "the widest title fits a small phone, wherever it's shown" {
  set_time_limit(2m)
  title = "W".repeat(40)
  tab = open_with([tune_of(title, evening: :rain)])
  tab.resize(340, 640)
  tab.click(title)
  expect column(340).shows_all(main_parts(tab)) and not tab.overflows_horizontally(css(".planner"))
  tab.click("Delete")
  expect not tab.overflows_horizontally(css("dialog"))
  for name in ["Cancel", "Edit"] { tab.click(name) }
  expect column(340).shows_all(main_parts(tab)) and not tab.overflows_horizontally(css(".editor"))
  for name in ["Cancel", "Listen first"] { tab.click(name) }
  expect not tab.overflows_horizontally(css(".verdict"))
  expect not tab.bounding_box(css(".verdict bdi")).overlaps(tab.bounding_box("Turn sound off"))
  tab.resize(667, 375)
  expect tab.is_visible(title)
}

test "the first screen opens at its top, and scrolls only to show a tune" {
  set_time_limit(2m)
  tab = open_with(List.filled_by(50, number => tune_of("Tune {number}")))
  (width, height) = each((390, 844), (340, 640), (1280, 800))
  tab.resize(width, height)
  tab.visit("/?tune=QQ")
  expect planner_view(tab).shows(tab.bounding_box(css("h1")))
    and planner_view(tab).shows(tab.bounding_box(css(".problem")))
  tab.visit("/?tune=QQ.abC.rain")
  expect planner_view(tab).shows(tab.bounding_box("Keep it"))
  for name in ["Tune 40", "Edit", "Save"] { tab.click(name) }
  expect planner_view(tab).shows(tab.bounding_box("Tune 40"))
    and planner_view(tab).shows(tab.bounding_box("Edit"))
  tab.click("Hear the tune")
  expect planner_view(tab).shows(tab.bounding_box(css("#the-tune")))
}

test "a phone shows the whole of a flight at its end, and a close view while it plays" {
  set_time_limit(2m)
  tab = open_game()
  tab.resize(390, 844)
  tab.click("Harvest Moon")
  tab.click("Listen first")
  close_view = tab.bounding_box(css(".world")).width
  expect close_view.is_near(783.0, 1.0)
  tab.type("Position", "81400")

  // A star swells for a moment as it appears.
  tab.set_reduced_motion(true)
  stars = tab.bounding_boxes(css(".star"))
  expect stars.size == 16 and sky_view(tab).shows_all(stars)
  expect sky_view(tab).shows(tab.bounding_box(css(".whole-path")))
  tab.click("Play it back")
  expect tab.bounding_box(css(".world")).width == close_view
}

// The part of the window that holds every point that a kite can get to.
fn reach_on_screen(tab: BrowserTab) -> BoundingBox {
  world = tab.bounding_box(css(".world"))
  (near, far) = (at(-1e6, -1e6), at(1e6, 1e6))
  corner = sky.kept_in_sight(near) * (world.width / sky.width)
  size = sky.kept_in_sight(far) * (world.width / sky.width) - corner
  BoundingBox { x: world.x + corner.x, y: world.y + corner.y, width: size.x, height: size.y }
}

// The heading and the buttons take more room after a flight, and most after a finished one.
test "wherever a kite went, its whole path is in view in a window of any shape" {
  set_time_limit(4m)
  tab = open_game()
  way_in = each("Listen first", "Fly freely", "Fly the tune")
  tab.click(way_in)
  if way_in == "Listen first" {
    tab.type("Position", slider_end(tab))
  } else {
    if way_in == "Fly the tune" { play_notes(tab, each(0, 7)) }
    land(tab)
  }

  for (width, height) in [
    (340, 640), (390, 844), (667, 375), (844, 390), (768, 1024), (1024, 768), (1280, 800),
    (1920, 700),
  ] {
    tab.resize(width, height)
    reach = reach_on_screen(tab)
    expect sky_view(tab).shows(reach)
    expect reach.width > 0.9 * F64(width) or reach.height > 0.3 * F64(height)
  }
}

// The browser would cut the slider's value short if it were given that before the longer piece.
test "the slider is at the end of whichever piece the switch gives" {
  tab = open_game()
  tab.resize(390, 844)
  tab.click("Listen first")
  for end_ms in ["8200", "29800"] {
    tab.click("Just the tune")
    expect tab.value("Position") == end_ms
      and sky_view(tab).shows(tab.bounding_box(css(".whole-path")))
  }
}

// Flies First Breeze to its end, or else Hò Xự Xang | Xự Hò under this title.
fn finish_on_a_touch_screen(title: Str?) -> BrowserTab {
  tab = open_blank_tab()
  tab.add_touch_screen()
  tune = title.map(it => tune_of(it, evening: :lotus, text: "Hò Xự Xang | Xự Hò"))
  tab.visit(tune.map(it => "/?tune={code_of(it)}") else "/")
  tab.set_frame_rate(10)
  tab.click("Fly the tune")
  play_notes(tab, if title is none { 7 } else { 5 })
  wait(3s)
  tab
}

// A playback's controls, and these words, are in view, apart, and clear of wherever a kite can go.
// The controls are large enough for a finger.
fn expect_nothing_hidden(tab: BrowserTab, width: Int, height: Int, words: Str) {
  controls = tab.bounding_boxes(css("button, .just-the-tune, .roll"))
  parts = controls + tab.bounding_boxes(css(words)) + [reach_on_screen(tab)]
  expect controls.all(box => box.width >= 44.0 and box.height >= 44.0)
  expect not tab.overflows_horizontally(css("button, .verdict, .deck, .encore"))
  for box in parts {
    expect window(width, height).shows(box) and parts.count(it => it.overlaps(box)) == 1
  }
}

// A finished evening has the most buttons, and a touch screen the largest.
test "on a phone the switch and the buttons are in view, and hide neither the path nor the kite" {
  set_time_limit(4m)
  tab = finish_on_a_touch_screen(none)
  for (width, height) in [(390, 844), (340, 640), (844, 390)] {
    tab.resize(width, height)
    for end_ms in ["8200", slider_end(tab)] {
      tab.tap(css(".just-the-tune"))
      expect slider_end(tab) == end_ms and sky_view(tab).shows(reach_on_screen(tab))
      expect tab.bounding_boxes(css(".deck button, .just-the-tune, .roll")).size == 7
      expect_nothing_hidden(tab, width, height, ".lanterns li, [role=timer]")
    }

    // On the way, an upright phone's picture is wider than its window.
    tab.type("Position", "2400")
    (reach, roll) = (reach_on_screen(tab), tab.bounding_box(css(".roll")))
    expect if width > height {
      reach.x + reach.width <= roll.x
    } else {
      reach.y + reach.height <= roll.y
    }
  }
}

// A sideways screen has the whole sky in view, on the way as well as at the end.
fn expect_to_fit(tab: BrowserTab, width: Int, height: Int) {
  tab.resize(width, height)
  for position in ["2400", slider_end(tab)] {
    tab.type("Position", position)
    expect tab.bounding_box(css(".world")).width >= 200.0
    expect_nothing_hidden(tab, width, height, ".verdict p, h1, .lanterns li, [role=timer]")
  }
}

test "the playback fits a phone on its side" {
  set_time_limit(4m)
  tab = finish_on_a_touch_screen(each(none, "Steps"))
  for (width, height) in [(800, 280), (568, 280), (640, 280), (568, 320), (667, 375)] {
    expect_to_fit(tab, width, height)
  }
}

// The sizes are on both sides of each place where the layout changes.
test "the playback fits any touch screen that's on its side, whatever the tune is called" {
  set_time_limit(10m)
  tab = finish_on_a_touch_screen(each(none, "W".repeat(40), "a" + "\n".repeat(38) + "b"))
  for height in [280, 360, 480, 481, 560, 640, 641, 820] {
    for width in [568, 660, 761, 932, 1180] {
      if width > height { expect_to_fit(tab, width, height) }
    }
  }
}

// A browser scrolls by whole pixels, so this leaves one off each side of a button.
fn middle_of(tab: BrowserTab, name: Str) -> BoundingBox {
  box = tab.bounding_box(name)
  BoundingBox { x: box.x + 1.0, y: box.y + 1.0, width: box.width - 2.0, height: box.height - 2.0 }
}

test "the playback fits a smaller window by scrolling to its buttons" {
  set_time_limit(4m)
  tab = finish_on_a_touch_screen(none)
  for (width, height) in [(427, 267), (320, 200), (267, 427)] {
    tab.resize(width, height)
    tab.scroll_by(css(".encore"), 1000.0, 1000.0)
    expect window(width, height).shows(middle_of(tab, "Next evening"))
    for name in [
      "Fly again", "Choose an evening", "Next evening", "Turn sound off", "Play it back",
    ] {
      tab.focus(name)
      expect window(width, height).shows(middle_of(tab, name))
    }
  }
}
