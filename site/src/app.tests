import test_tabs
import ./testing/driving { open_game }

with test_tabs

test "random clicks and keys break nothing" {
  set_time_limit(120s)
  open_game().run_random_steps(40)
}
