import test_tabs { open_tab, wait }

import ./page_helpers { Listener, finished, open_match, saved_match }

with test_tabs, Speaker = Listener {}

test "a tab that was opened for a link goes back to the match as it is now" {
  tab = open_match("echo-second-10-")
  link = open_tab("/#piece-echo-first-{finished}")
  for _ in 0..6 {
    wait(4s)
    for key in ["1", "1", "a"] { tab.press(key) }
  }

  tab.close()
  link.click("Make your own")
  link.click("Back to my match")
  wait(4s)
  expect saved_match(link).game.turn == 13 and link.is_visible("Turn 14 of 24")
}
