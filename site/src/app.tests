import test_tabs { css, open_tab }

with test_tabs

test "the sky shows the next three notes, and the evening's trees and calm pockets" {
  tab = open_tab("/")
  expect tab.texts(css(".ribbon")) == ["Xự", "Xang", "Xê"]
  expect tab.count(css(".tree")) == 1 and tab.count(css(".calm")) == 0
}
