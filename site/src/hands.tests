import test_tabs { css, wait }
import ./helpers { Silent, aim, kite_at, take_off }
import ./rules/geometry { at }
import ./speaker { Loudspeaker }

with test_tabs, Loudspeaker = Silent {}

test "left alone, the kite climbs straight up" {
  tab = take_off()
  wait(2s)
  expect kite_at(tab).x == 800.0 and kite_at(tab).y < 520.0
}

test "a key turns the kite for as long as it's held" {
  (name, direction) = each(("left", -1.0), ("a", -1.0), ("right", 1.0), ("d", 1.0))
  tab = take_off()
  wait(1s)
  tab.key_down(name)
  wait(600ms)
  tab.key_up(name)
  wait(2s)
  expect (kite_at(tab).x - 800.0) * direction > 280.0
}

test "the kite flies to the pointer, until a key takes over" {
  set_time_limit(2m)
  tab = take_off()
  aim(tab, at(1200.0, 300.0))
  wait(6s)
  expect kite_at(tab).distance_to(at(1200.0, 300.0)) < 120.0
  tab.press("left")
  wait(2s)
  expect kite_at(tab).distance_to(at(1200.0, 300.0)) > 150.0
}

test "on a phone, the kite flies to where a finger was lifted, and the picture follows it" {
  set_time_limit(2m)
  tab = take_off()
  tab.resize(390, 800)
  tab.finger_down(css(".sky"), 900.0, 500.0)
  tab.finger_move(css(".sky"), 1130.0, 400.0)
  tab.finger_up()
  wait(5s)
  expect kite_at(tab).distance_to(at(1130.0, 400.0)) < 120.0
  wing = tab.bounding_box(css(".wing"))
  expect 100.0 < wing.x and wing.x + wing.width < 290.0
}
