import test_tabs { open_tab }

with test_tabs

test "the page opens ready to fly" {
  tab = open_tab("/")
  expect tab.title() == "The Flute Kite’s Tune" and tab.is_focused("Fly the tune")
}
