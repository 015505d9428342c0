import test_tabs { css, wait }
import ../helpers { Silent, kite_at, open_game, take_off }
import ../speaker { Loudspeaker }

with test_tabs, Loudspeaker = Silent {}

test "trees and calm pockets are drawn where the kite meets them" {
  tab = open_game()
  tab.click("Before the Rain")
  tab.click("Fly freely")
  expect tab.attribute(css(".tree.palm"), "transform") == "translate(200.0 520.0)"
  expect tab.attribute(css(".calm"), "transform") == "translate(640.0 200.0)"
  expect tab.attribute(css(".calm circle"), "r") == "65"
}

// The kite starts in silence, and Hò has been sounding for the last 0.6 s of this second.
test "the trail has the color of the flute that sounded at each point" {
  tab = take_off()
  wait(1s)
  expect tab.count(css(".trail .flute-ho")) == 8 and tab.count(css(".trail .flute-none")) == 14
}

test "the line ends at the kite" {
  tab = take_off()
  wait(1s)
  expect (tab.attribute(css(".line"), "d") else "").ends_with(" 800.0 {kite_at(tab).y.to_fixed(1)}")
}

test "a ribbon's lane is drawn as wide as the air in which its note counts" {
  tab = take_off()
  expect tab.attribute(css(".due .lane"), "stroke-width") == "100"
}
