import test_tabs
import ./player { open_clover }

with test_tabs

test "random clicks and keys break nothing" {
  set_time_limit(2m)
  open_clover().run_random_steps(60)
}
