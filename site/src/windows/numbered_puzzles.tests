// What's in view as a numbered puzzle opens and ends.
import test_tabs { css, wait }

import ../playing { aim_of, shoot, start_shot_as_shown, verdict }
import ./screen { Screen, open_in, wide_windows }

with test_tabs

test "a first visit in a small wide window shows the street, the prompt, the order and Shoot" {
  (width, height) = each((640, 360), (844, 390), (900, 700))
  screen = open_in(width, height, "/")
  expect screen.tab.texts(css(".goal .who")) == ["Ada", "Ben"]
  screen.expect_in_view([".board", ".goal li", "#shoot"])
  screen.expect_in_view([".prompt"])
}

test "the longest order fits beside the street in the smallest wide window" {
  screen = open_in(640, 360, "/?puzzle=12")
  expect screen.tab.count(css(".goal li")) == 7
  screen.expect_in_view([".board", ".goal li", "#shoot"])
}

test "a win on a sideways phone shows the street, the headline and Next puzzle" {
  screen = open_in(844, 390, "/?puzzle=4")
  shoot(screen.tab, -21.0, 65)
  expect verdict(screen.tab)[0] == "Green with envy!"
  expect screen.tab.texts(css(".verdict .primary")) == ["Next puzzle"]
  screen.expect_in_view([".board", ".verdict h3", ".verdict .primary"])
}

fn scroll_down(screen: Screen) {
  screen.tab.scroll_by(css(".board"), 0.0, 2000.0)
  screen.expect_in_view([".board"])
  expect screen.tab.bounding_box(css(".caption")).y < 0.0
}

test "in any wide window, a puzzle opens with the street, the order and Shoot in view" {
  set_time_limit(180s)

  // These have the longest story, the longest order, and the longest with someone to be spared.
  address = each("/?puzzle=7", "/?puzzle=12", "/?street=144")
  var screen = open_in(640, 360, address, has_touch: each(false, true))
  for (width, height) in wide_windows {
    screen.resize(width, height)
    screen.expect_opening()
  }
}

test "in any wide window, a win or a loss is in view with the street" {
  set_time_limit(180s)
  (address, degrees, power, shots, headline) = each(
    ("/?puzzle=7", -3.5, 35, 1, "Green with envy!"),
    ("/?puzzle=12", 12.0, 100, 1, "Out of order"),
    ("/?puzzle=4", 0.0, 10, 1, "Poor Cleo"),
    ("/?puzzle=6", 0.0, 20, 1, "Peace on the street"),
    ("/?street=144", 180.0, 5, 3, "Out of shots"),
  )

  var screen = open_in(640, 360, address, has_touch: true)
  for _ in 0..shots { shoot(screen.tab, degrees, power) }
  expect verdict(screen.tab)[0] == headline
  for (width, height) in wide_windows {
    screen.resize(width, height)
    screen.expect_ending()
  }
}

test "a verdict or another puzzle comes into view, wherever the page was scrolled to" {
  set_time_limit(180s)
  (width, height) = each((640, 360), (1280, 400))
  screen = open_in(width, height, "/?puzzle=9")
  start_shot_as_shown(screen.tab)
  wait(1s)
  scroll_down(screen)
  wait(4s)
  screen.expect_ending()
  scroll_down(screen)
  screen.tab.press("enter")
  expect screen.tab.address() == "/?puzzle=10"
  screen.expect_opening()
  scroll_down(screen)
  screen.tab.back()
  wait(1s)
  screen.expect_opening()
  scroll_down(screen)
  screen.tab.reload()
  wait(1s)
  screen.expect_opening()
}

test "the same drag plays the same shot, whatever the size of the window" {
  set_time_limit(120s)
  (width, height) = each((320, 568), (640, 360), (900, 700), (1280, 800))
  tab = open_in(width, height, "/").tab
  tab.set_frame_rate(10)
  tab.point_at(css(".board"), 0.0, 300.0)
  tab.pointer_down()
  tab.point_at(css(".board"), 17.2, 364.3)
  expect aim_of(tab) == ["-15.0°", "30%"]
  tab.pointer_up()
  wait(4s)
  expect verdict(tab) == ["Green with envy!", "Solved in 1 shot. Par is 1."]
}

test "an upright phone has the story, the order, the street, Shoot and the diagram in one column" {
  (width, height) = each((320, 568), (390, 844), (768, 1024))
  tab = open_in(width, height, "/?puzzle=12", has_touch: true).tab
  expect not tab.overflows_horizontally(css("html, .shot"))
  parts = tab.bounding_boxes(css(".story, .goal, .board, .shot, .story-so-far"))
  expect parts.size == 5
  for index in 1..parts.size {
    expect parts[index - 1].y + parts[index - 1].height <= parts[index].y
  }
}
