import test_tabs { BrowserTab, css, open_tab, wait }

import ../playing { aim_of, shoot, verdict }

with test_tabs

fn stars(tab: BrowserTab) -> Text? { tab.attribute(css(".verdict .stars"), "aria-label") }

test "the order is listed, numbered on the pucks, and ticked off" {
  tab = open_tab("/")
  expect tab.texts(css(".goal .who")) == ["Ada", "Ben"]
  expect tab.texts(css(".tag .mark text")) == ["1", "2"] and tab.count(css(".mark-ada .next")) == 1
  shoot(tab, -15.0, 10)
  expect tab.texts(css(".goal .done .who")) == ["Ada"]
  expect tab.texts(css(".tag .mark text")) == ["2"] and tab.count(css(".mark-ben .next")) == 1
}

test "someone who has to turn twice is numbered by their next place" {
  tab = open_tab("/?puzzle=8")
  expect tab.texts(css(".tag .mark text")) == ["1"]
  shoot(tab, 13.5, 8)
  expect tab.texts(css(".tag .mark text")) == ["2"]
}

test "a win is announced only once the pucks have stopped" {
  tab = open_tab("/")
  tab.type("Direction", "-15")
  tab.click("Shoot")
  wait(1.5s)
  expect tab.count(css(".goal .done")) == 2 and verdict(tab).is_empty()
  wait(1s)
  expect verdict(tab) == ["Green with envy!", "Solved in 1 shot. Par is 1."]
  expect stars(tab) == "3 of 3 stars" and tab.count(css(".verdict .earned")) == 3
}

test "a wasted shot costs a star" {
  tab = open_tab("/")
  shoot(tab, 180.0, 11)
  shoot(tab, -15.0, 30)
  expect verdict(tab) == ["Green with envy!", "Solved in 2 shots. Par is 1."]
  expect stars(tab) == "2 of 3 stars" and tab.count(css(".verdict .earned")) == 2
}

test "the wrong order is explained, and trying again keeps the aim" {
  set_time_limit(120s)
  tab = open_tab("/")
  shoot(tab, 28.5, 80)
  expect verdict(tab) == ["Out of order", "Ben caught it from Gus, but Ada was next."]
  expect tab.count(css(".mark-ben .forbidden")) == 1 and tab.is_focused("Try again")
  tab.click("Try again")
  expect verdict(tab).is_empty() and aim_of(tab) == ["28.5°", "80%"]
}

test "after running out of shots, the last can be taken back" {
  tab = open_tab("/")
  for _ in 0..3 { shoot(tab, 180.0, 5) }
  expect verdict(tab) == ["Out of shots", "Ada was next."]
  tab.click("Take back")
  expect tab.texts(css(".shots-left")) == ["1 shot left"]
}

test "turning someone who was to be spared loses" {
  tab = open_tab("/?puzzle=4")
  expect tab.texts(css(".goal .who")) == ["Dev", "Elsa", "Spare Cleo"]
  expect tab.count(css(".forbidden")) == 1 and tab.count(css(".mark-cleo .forbidden")) == 1
  shoot(tab, 0.0, 10)
  expect verdict(tab) == ["Poor Cleo", "Cleo was to be spared, but caught it from Gus."]
}

test "running Gus straight into Grandma ends it" {
  tab = open_tab("/?puzzle=6")
  shoot(tab, 0.0, 20)
  expect verdict(tab)[0] == "Peace on the street" and tab.count(css(".lush")) == 0
}

test "a dead heat goes to the lower house number, as the puzzle says" {
  tab = open_tab("/?puzzle=7")
  shoot(tab, 0.0, 20)
  expect verdict(tab) == ["Out of order", "Ada caught it from Gus, but Ben was next."]
}
