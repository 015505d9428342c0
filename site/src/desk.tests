import test_tabs
import ./helpers { open_with }
import ./rules/helpers as samples { tune_of }

// This has the real loudspeaker, since a step may reload in flight, when a fake one can't answer.
test "no run of presses that begins in the editor makes the page panic" with test_tabs {
  set_time_limit(2m)
  tab = open_with([tune_of("Old", text: each("Hò Xự Xang", "Hò Xang Cống Ú | ".repeat(8)))])
  for name in ["Old", "Edit"] { tab.click(name) }
  tab.run_random_steps(60)
}
