// What's in view for a player's puzzle: in the workshop, in a trial, and from its link.
import json
import test_tabs { css, wait }

import ../making { caption }
import ../playing { shoot, start_shot }
import ../rules/building { fullest, the_rattle }
import ../rules/link
import ../rules/people { Person }
import ./screen { Screen, open_in, upright_windows, wide_windows }

with test_tabs

fn expect_upright_fit(edit screen: Screen, selectors: Str) {
  for (width, height) in upright_windows {
    screen.resize(width, height)
    expect not screen.tab.overflows_horizontally(css("html, {selectors}"))
  }
}

test "the fullest shared puzzle opens and ends in view, in any window" {
  set_time_limit(180s)
  code = link.code_for(fullest([:ada], each("W", "Mow on, m ", "🌿"))) else ""
  var screen = open_in(640, 360, "/?shared={code}", has_touch: true)
  expect screen.tab.count(css(".goal li")) == 8
  for (width, height) in wide_windows {
    screen.resize(width, height)
    screen.expect_opening()
  }

  expect_upright_fit(edit screen, "h2, .story, .goal")
  shoot(screen.tab, 0.0, 10)
  for (width, height) in wide_windows {
    screen.resize(width, height)
    screen.expect_ending()
  }
}

test "a trial opens in view in any window, however its entries are divided" {
  set_time_limit(180s)
  people: List<Person> = [:ada, :hank, :cleo, :elsa, :ben, :dev, :iris, :gus]
  (in_order, spared) = each((1, 7), (4, 4), (8, 0), (6, 1), (5, 1), (3, 2), (1, 3))
  var draft = fullest(people[..in_order], "W")
  for person in people[in_order + spared..] { draft.apply(:stop_sparing(person)) }
  var screen = open_in(640, 360, "/?try=1", saved: [json.encode(draft)], has_touch: true)
  expect screen.tab.count(css(".goal li")) == in_order + spared
  for (width, height) in wide_windows {
    screen.resize(width, height)
    screen.expect_opening()
    screen.expect_in_view([".back"])
  }

  expect_upright_fit(edit screen, ".caption, .goal, .shot")
}

test "a trial's win shows the link, in any window" {
  set_time_limit(120s)
  draft = fullest([:ada], "W")
  var screen = open_in(640, 360, "/?try=1", saved: [json.encode(draft)], has_touch: true)
  shoot(screen.tab, 0.0, 10)
  for (width, height) in wide_windows {
    screen.resize(width, height)
    screen.expect_ending()
    (words, panel) =
      (screen.tab.bounding_box(css(".verdict")), screen.tab.bounding_box(css(".shot")))
    expect words.y + words.height < panel.y + panel.height
    expect screen.tab.bounding_box(css(".story")).height > 20.0
  }

  expect_upright_fit(edit screen, ".shot")
}

test "a tap makes what happened the goal, and brings its link into view" {
  set_time_limit(180s)

  // One shot leaves these open, won and lost.
  draft = fullest(each([:ada, :ben], [:ada], [:ben, :ada]), "W")
  var screen = open_in(640, 360, "/?try=1", saved: [json.encode(draft)], has_touch: true)
  shoot(screen.tab, 0.0, 10)
  for (width, height) in wide_windows + upright_windows {
    screen.resize(width, height)
    for target in ["Edit", "Make this the goal"] { screen.tab.focus(target) }
    screen.expect_wholly_shown(".adopt")
  }

  (width, height) = each((320, 568), (640, 360))
  screen.resize(width, height)
  screen.tab.tap("Make this the goal")
  expect caption(screen.tab) == "Workshop · Par 1"
  screen.expect_in_view([".caption", ".next-step button"])
}

test "the reason why a chain is refused comes into view, each time" {
  set_time_limit(120s)
  var screen = open_in(640, 360, "/?try=1", saved: [json.encode(the_rattle())], has_touch: true)
  (width, height) = each((320, 568), (640, 360))
  screen.resize(width, height)
  shoot(screen.tab, 0.0, 95)
  screen.tab.tap("Make this the goal")
  screen.expect_wholly_shown("[role=alert]#reason")
  screen.tab.scroll_by(css(".adopt"), 0.0, -2000.0)
  reason = screen.tab.bounding_box(css("#reason"))
  expect reason.y + reason.height > F64(height) + 1.0
  screen.tab.press("enter")
  screen.expect_wholly_shown("[role=alert]#reason")
}

test "the reason why an edit is refused comes into view" {
  set_time_limit(120s)
  draft = fullest([:ada], "W")
  screen = open_in(640, 360, "/?workshop=1", saved: [json.encode(draft)], has_touch: true)
  for button in ["Spare Ada", "Spare Grandma"] {
    screen.tab.scroll_by(css(".board"), 0.0, -2000.0)
    screen.tab.tap(button)
    screen.expect_wholly_shown("[role=alert]#reason")
  }
}

test "the fullest workshop fits any window, and its last field can be reached" {
  set_time_limit(180s)
  draft = fullest([:ada], "W")
  var screen = open_in(640, 360, "/?workshop=1", saved: [json.encode(draft)], has_touch: true)
  for (width, height) in wide_windows {
    screen.resize(width, height)
    screen.tab.focus("Try it")
    screen.expect_street_with([".next-step button"])
    screen.tab.focus("Story")
    screen.expect_street_with([])
    expect not screen.tab.overflows_horizontally(css(".tools, .tool, .neighbor"))
  }

  expect_upright_fit(edit screen, ".next-step, .tools, .tool, .neighbor")
  screen.resize(320, 568)
  screen.tab.click("Puzzles")
  expect not screen.tab.overflows_horizontally(css("dialog, .mine a"))
  screen.tab.click(css(".mine button"))
  expect not screen.tab.overflows_horizontally(css("dialog.confirm"))
}

test "a verdict comes into view on a tablet that was scrolled to the diagram" {
  set_time_limit(120s)
  draft = fullest([:ada], "W")
  var screen = open_in(640, 360, "/?try=1", saved: [json.encode(draft)], has_touch: true)
  screen.resize(1024, 700)
  start_shot(screen.tab, 0.0, 10)
  screen.tab.scroll_by(css(".shots-left"), 0.0, 2000.0)
  top = screen.tab.bounding_box(css(".side")).y
  expect screen.tab.bounding_box(css(".shot")).y < top
  wait(4s)
  expect screen.tab.bounding_box(css(".shot")).y == top
  screen.expect_ending()
}
