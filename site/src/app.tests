import test_tabs { css, open_tab, wait }
import ./helpers { Silent, button_names, open_game }

with test_tabs, Loudspeaker = Silent {}

test "the page opens ready to fly" {
  tab = open_tab("/")
  expect tab.title() == "The Flute Kite’s Tune" and tab.is_focused("Fly the tune")
}

test "a button that leaves the player on the same screen keeps the focus" {
  set_time_limit(3m)
  tab = open_game()
  way_in: Text? = each(none, "Fly the tune", "Listen first")
  if way_in is some(name) { tab.click(name) }
  (names, buttons) = (button_names(tab), tab.count(css("button")))
  pressed = names[each(0..names.size)].replace(", on", "")
  tab.press_in(pressed, "enter")
  if tab.count(css("button")) != buttons { return }

  // The button may have another name for a while, or for good.
  focused = css("button:focus, [role=switch]:focus")
  expect tab.count(focused) == 1
  new_name = tab.name_of(focused)
  expect new_name == pressed or not names.has(new_name)
  wait(200ms)
  expect [new_name, pressed].has(tab.name_of(focused))
}
