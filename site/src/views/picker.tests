import test_tabs { css, open_tab, wait }

import ../playing { place_of, shoot_as_shown, start_shot_as_shown, title, verdict }

with test_tabs

test "changing puzzle in the middle of a winning shot abandons it" {
  tab = open_tab("/")
  start_shot_as_shown(tab)
  tab.click("Puzzles")
  tab.click(css("b", text: "6. Tea with Grandma"))
  wait(4s)
  expect title(tab) == "Tea with Grandma" and place_of(tab, "gus") == "translate(0 300)"
  expect tab.count(css("dialog")) == 0
  tab.click("Puzzles")
  expect tab.texts(css(".total")) == ["0 of 36 stars"]
}

test "a surprise street comes back from its address, and can be won" {
  set_time_limit(120s)
  tab = open_tab("/")
  tab.click("Puzzles")
  tab.click("Surprise me")
  order = tab.texts(css(".goal .who"))
  expect tab.address().contains("?street=") and order.size >= 3
  tab.reload()
  expect tab.texts(css(".goal .who")) == order
  shoot_as_shown(tab)
  expect verdict(tab)[0] == "Green with envy!"
}
