import test_tabs
import ./testing/opening { open_game }
import ./testing/texts { speech }

with test_tabs

test "random clicks and keys break nothing" {
  set_time_limit(480s)
  tab = open_game()
  tab.run_random_steps(80)
  expect not speech(tab).is_empty()
}
