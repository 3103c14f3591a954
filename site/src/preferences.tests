import test_tabs { css, open_tab, wait }

import ./page_helpers { Listener, on_turn_13, open_match, saved_text }
import ./speaker { Speaker }

with test_tabs, Speaker = Listener {}

test "two tabs that each turn one switch off both have both off, also after a reload" {
  tabs = [open_match(on_turn_13), open_tab("/")]
  for tab in tabs { expect tab.count(css(".hint")) == 2 }

  tabs[0].click("Hints")
  wait(1s)
  tabs[1].click("Sound")
  is_reloaded = each(false, true)
  for tab in tabs {
    if is_reloaded { tab.reload() }
    expect ["Hints", "Sound"].all(label => tab.attribute(label, "aria-pressed") == "false")
    expect tab.count(css(".hint")) == 0 and saved_text(tab) == on_turn_13
  }
}
