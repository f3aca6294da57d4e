import test_tabs { open_tab }

import ../playing { aim_of }

with test_tabs

test "the Direction slider stays at its left end, and moves on from there" {
  tab = open_tab("/")
  tab.press_in("Direction", "home")
  expect tab.value("Direction") == tab.attribute("Direction", "min")
  tab.press("right")
  expect aim_of(tab) == ["-179.0°", "40%"]
}
