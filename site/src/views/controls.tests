import test_tabs { css, open_tab }

import ../playing { aim_of, shoot }

with test_tabs

test "the Direction slider stays at its left end, and moves on from there" {
  tab = open_tab("/")
  tab.press_in("Direction", "home")
  expect tab.value("Direction") == tab.attribute("Direction", "min")
  tab.press("right")
  expect aim_of(tab) == ["-179.0°", "40%"]
}

test "every slider stays at whichever end it's put" {
  sliders = ["Direction", "Power", "Wind through the shots"]
  tab = open_tab("/")
  shoot(tab, 0.0, 9)
  expect tab.count(css("input[type=range]")) == sliders.size
  for slider in sliders {
    for (key, end) in [("home", "min"), ("end", "max")] {
      tab.press_in(slider, key)
      expect tab.value(slider) == tab.attribute(slider, end)
    }
  }
}
