import test_tabs { css, open_tab }

import ../playing { aim_of, shoot, shoot_as_shown, verdict }

with test_tabs

test "the Direction slider stays at its left end, and moves on from there" {
  tab = open_tab("/")
  tab.press_in("Direction", "home")
  expect tab.value("Direction") == tab.attribute("Direction", "min")
  tab.press("right")
  expect aim_of(tab) == ["-179.0°", "40%"]
}

test "every slider stays at whichever end it's put" {
  sliders = ["Direction", "Power", "Wind through the shots"]
  tab = open_tab("/")
  shoot(tab, 0.0, 9)
  expect tab.count(css("input[type=range]")) == sliders.size
  for slider in sliders {
    for (key, end) in [("home", "min"), ("end", "max")] {
      tab.press_in(slider, key)
      expect tab.value(slider) == tab.attribute(slider, end)
    }
  }
}

test "Show me how starts over after a stray shot, and then leads through both shots" {
  set_time_limit(120s)
  tab = open_tab("/?puzzle=10")
  shoot(tab, 0.0, 5)
  for _ in 0..2 { shoot_as_shown(tab) }
  expect verdict(tab) == ["Green with envy!", "Solved in 2 shots. Par is 2."]
}
