import test_tabs

import ./page_helpers { Listener, between_friends, open_match }
import ./speaker { Speaker }

with test_tabs, Speaker = Listener {}

test "pressing things at random never breaks a match" {
  set_time_limit(120s)
  open_match(each(between_friends, "echo-second-10-")).run_random_steps(80)
}
