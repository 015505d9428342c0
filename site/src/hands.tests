import test_tabs { BrowserTab, css, wait }
import ./helpers { Silent, aim, kite_at, open_game, take_off }
import ./rules/geometry { Vector, at }
import ./speaker { Loudspeaker }

with test_tabs, Loudspeaker = Silent {}

test "left alone, the kite climbs straight up" {
  tab = take_off()
  wait(2s)
  expect kite_at(tab).x == 800.0 and kite_at(tab).y < 520.0
}

test "a key turns the kite for as long as it's held" {
  (name, direction) = each(("left", -1.0), ("a", -1.0), ("right", 1.0), ("d", 1.0))
  tab = take_off()
  wait(1s)
  tab.key_down(name)
  wait(600ms)
  tab.key_up(name)
  wait(2s)
  expect (kite_at(tab).x - 800.0) * direction > 280.0
}

test "← and → together cancel out" {
  tab = take_off()
  for key in ["left", "right"] { tab.key_down(key) }
  wait(2s)
  expect kite_at(tab).x == 800.0 and kite_at(tab).y < 520.0
}

test "the kite flies to the pointer, until a key takes over" {
  set_time_limit(2m)
  tab = take_off()
  aim(tab, at(1200.0, 300.0))
  wait(6s)
  expect kite_at(tab).distance_to(at(1200.0, 300.0)) < 120.0
  tab.press("left")
  wait(2s)
  expect kite_at(tab).distance_to(at(1200.0, 300.0)) > 150.0
}

test "on a phone, the kite flies to where a finger was lifted, and the picture follows it" {
  set_time_limit(2m)
  tab = take_off()
  tab.resize(390, 800)
  tab.finger_down(css(".sky"), 900.0, 500.0)
  tab.finger_move(css(".sky"), 1130.0, 400.0)
  tab.finger_up()
  wait(5s)
  expect kite_at(tab).distance_to(at(1130.0, 400.0)) < 120.0
  wing = tab.bounding_box(css(".wing"))
  expect 100.0 < wing.x and wing.x + wing.width < 290.0
}

fn fly_freely_on_a_phone() -> BrowserTab {
  tab = open_game()
  tab.resize(390, 844)
  tab.click("Fly freely")
  tab
}

// Whether the aim is drawn at this point of the window.
fn is_aiming_at(tab: BrowserTab, point: Vector) -> Bool {
  ring = tab.bounding_box(css(".aim"))
  at(ring.x + ring.width / 2.0, ring.y + ring.height / 2.0).distance_to(point) < 1.0
}

test "a finger that's held still leads the kite all the way to the sky's edge" {
  set_time_limit(2m)
  tab = fly_freely_on_a_phone()
  tab.finger_down(css("main"), 330.0, 330.0)
  for _ in 0..50 {
    wait(200ms)
    expect is_aiming_at(tab, at(330.0, 330.0))
  }

  world = tab.bounding_box(css(".world"))
  expect (world.x + world.width).is_near(390.0, 0.5)
}

test "a lifted finger leaves the aim at its place in the sky" {
  set_time_limit(2m)
  tab = fly_freely_on_a_phone()
  tab.finger_down(css("main"), 330.0, 330.0)
  wait(each(0s, 2s))
  each(tab.finger_up(), tab.cancel_touch())
  (place, world) = (tab.attribute(css(".aim"), "transform"), tab.bounding_box(css(".world")))
  wait(3s)
  expect tab.attribute(css(".aim"), "transform") == place
  expect tab.bounding_box(css(".world")).x < world.x - 20.0
}

test "a resting mouse leads the kite, and after a key only once it has moved" {
  set_time_limit(2m)
  tab = fly_freely_on_a_phone()
  tab.point_at(css("main"), 330.0, 330.0)
  wait(3s)
  expect is_aiming_at(tab, at(330.0, 330.0))
  tab.press("left")
  world = tab.bounding_box(css(".world"))
  wait(2s)
  expect tab.count(css(".aim")) == 0 and tab.bounding_box(css(".world")).x != world.x
  tab.point_at(css("main"), 60.0, 300.0)
  wait(2s)
  expect is_aiming_at(tab, at(60.0, 300.0))
}

test "a mouse has no aim while it's off the sky, or after a pause until it moves" {
  set_time_limit(2m)
  tab = open_game()
  tab.resize(1280, 800)
  tab.click("Fly freely")
  tab.point_at(css("main"), 900.0, 300.0)
  wait(300ms)
  expect is_aiming_at(tab, at(900.0, 300.0))
  tab.hover("Pause")
  wait(300ms)
  expect tab.count(css(".aim")) == 0
  tab.point_at(css("main"), 900.0, 300.0)
  wait(300ms)
  expect is_aiming_at(tab, at(900.0, 300.0))

  for _ in 0..2 { tab.press("escape") }
  paused_at = kite_at(tab)
  wait(1s)
  expect kite_at(tab) != paused_at and tab.count(css(".aim")) == 0
  tab.point_at(css("main"), 905.0, 300.0)
  expect is_aiming_at(tab, at(905.0, 300.0))
}

// The line's slider is worked by another finger, and a second one on the sky leads until it's
// lifted.
test "whatever else happens, the aim stays under a pointer that's still there" {
  set_time_limit(4m)
  tab = fly_freely_on_a_phone()
  point = each(at(40.0, 200.0), at(300.0, 120.0))
  if point.x < 100.0 {
    tab.finger_down(css("main"), point.x, point.y)
  } else {
    tab.point_at(css("main"), point.x, point.y)
  }

  wait(1s)
  match each("window", "line", "slider", "finger") {
    "window" => tab.resize(600, 700)
    "line" => tab.press("up")
    "slider" => {
      tab.finger_down("Line", 30.0, 15.0, finger: 2)
      tab.finger_up(finger: 2)
    }
    else => {
      tab.finger_down(css("main"), 200.0, 400.0, finger: 2)
      wait(500ms)
      expect is_aiming_at(tab, at(200.0, 400.0))
      tab.finger_up(finger: 2)

      // A mouse that's been left lying there doesn't take over from a tap.
      if point.x > 100.0 { tab.point_at(css("main"), point.x, point.y + 0.5) }
    }
  }

  for _ in 0..8 {
    wait(300ms)
    expect is_aiming_at(tab, point)
  }
}
