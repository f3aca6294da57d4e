import test_tabs { css, open_tab }

with test_tabs

test "the first puzzle opens with only Gus and his lawn green" {
  tab = open_tab("/")
  expect tab.texts(css("h2")) == ["The New Mower"]
  expect tab.texts(css(".name")) == ["Gus", "Ada", "Ben", "Cleo", "Dev"]
  expect tab.attribute(css(".puck-ada"), "transform") == "translate(-50 120)"
  expect tab.count(css(".puck .mood-green")) == 1 and tab.count(css(".puck-gus .mood-green")) == 1
  expect tab.count(css(".lush")) == 1 and tab.count(css(".lawn-gus.lush")) == 1
}
