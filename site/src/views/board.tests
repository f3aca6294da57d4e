import test_tabs { css, open_tab }

with test_tabs

test "the street fits on a phone that's held sideways" {
  tab = open_tab("/")
  tab.resize(640, 360)
  expect tab.bounding_box(css(".board")).height <= 360.0
}
