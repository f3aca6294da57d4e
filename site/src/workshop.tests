// Trying a puzzle, and sending its link.
import codec
import json
import test_tabs { BrowserTab, css, open_tab, wait }

import ./making {
  add_to_order, build_the_line, caption, link, my_puzzles, open_workshop, order, shoot_up, spared,
  type_place,
}
import ./opening { open_page }
import ./playing { best, place_of, shoot, steps, verdict }
import ./rules/building { fullest, line_as_sent }

with test_tabs

test "a trial has four shots and no hint or stars, and a win gives the link" {
  set_time_limit(120s)
  tab = open_workshop()
  build_the_line(tab)
  expect link(tab) is none and caption(tab) == "Workshop · Not won yet"
  tab.click("Try it")
  expect tab.is_visible("4 shots left") and tab.count(css("[aria-label='Show me how']")) == 0
  shoot_up(tab, [10, 5])
  tab.click("Take back")
  expect link(tab) is none
  shoot_up(tab, [15])
  expect verdict(tab)[..2] == ["Green with envy!", "Solved in 2 shots. Par is 2."]
  expect tab.count(css(".stars")) == 0 and tab.stored(:local, "green-with-envy") is none

  // shared_puzzles.tests plays this very link.
  sent = "/?shared={codec.base64_url(line_as_sent)}"
  expect link(tab) == sent and tab.is_focused("Copy link")
  tab.press("enter")
  expect tab.copied() == "https://page.test{sent}" and tab.texts(css(".sharing p")) == ["Copied."]
  tab.reload()
  expect tab.is_visible("4 shots left")
  tab.click("Edit")
  expect link(tab) == sent and caption(tab) == "Workshop · Par 2"
}

test "a trial keeps four shots and no stars once it has a par" {
  set_time_limit(120s)
  tab = open_workshop()
  build_the_line(tab)
  tab.click("Try it")
  expect caption(tab) == "Trying · Not won yet Edit"
  shoot_up(tab, [30])
  expect caption(tab) == "Trying · Par 1 Edit"
  tab.reload()
  for (degrees, power) in [(0.0, 5), (180.0, 5), (0.0, 5), (0.0, 30)] { shoot(tab, degrees, power) }
  expect verdict(tab)[1] == "Solved in 4 shots. Par is 1." and tab.count(css(".stars")) == 0
}

test "a link follows a shorter win and new words, and a move withdraws it" {
  set_time_limit(240s)
  maker = open_workshop()
  build_the_line(maker)
  maker.click("Try it")
  shoot_up(maker, [10, 15])
  first = link(maker) else ""
  friend = open_tab(first, browser: "friend")
  shoot_up(friend, [10, 15])
  maker.click("Try again")
  shoot_up(maker, [30])
  second = link(maker) else ""
  maker.click("Try again")
  shoot_up(maker, [10, 15])
  expect verdict(maker)[1] == "Solved in 2 shots. Par is 1." and link(maker) == second
  friend.visit(first)
  expect caption(friend) == "Shared puzzle · Par 2" and best(friend) == "3 of 3 stars"
  friend.visit(second)
  expect caption(friend) == "Shared puzzle · Par 1" and best(friend) is none
  shoot_up(friend, [10, 15])
  expect best(friend) == "2 of 3 stars"

  (title, story) = (`<b>Tea & "cake"</b> 100% #1 🌿`, "<i>Milk</i> & sugar?")
  maker.click("Edit")
  maker.type("Title", title)
  maker.type("Story", story)
  expect caption(maker) == "Workshop · Par 1"
  friend.visit(link(maker) else "")
  expect friend.texts(css("h2, .story")) == [title, story] and best(friend) == "2 of 3 stars"

  type_place(maker, :cleo, "151", "0")
  expect link(maker) is none
  maker.reload()
  expect link(maker) is none and caption(maker) == "Workshop · Not won yet"
  expect my_puzzles(maker) == ["{title}: Not won yet"]
  maker.click("Try it")
  shoot_up(maker, [30])
  friend.visit(link(maker) else "")
  expect place_of(friend, "cleo") == "translate(151 0)" and best(friend) is none
}

test "a tie goes by house number, whoever was added first, in the workshop and from the link" {
  set_time_limit(120s)
  tab = open_workshop()
  type_place(tab, :ben, "30", "100")
  type_place(tab, :ada, "-30", "100")
  add_to_order(tab, [:ben, :ada])
  tab.click("Try it")
  shoot_up(tab, [15])
  expect verdict(tab)[0] == "Out of order" and link(tab) is none
  tab.click("Edit")
  expect link(tab) is none
  tab.click("Drop 1. Ben")
  add_to_order(tab, [:ben])
  tab.click("Try it")
  shoot_up(tab, [15])
  friend = open_tab(link(tab) else "", browser: "friend")
  shoot_up(friend, [15])
  expect verdict(friend) == ["Green with envy!", "Solved in 1 shot. Par is 1."]
}

test "someone can be asked for twice, and without them there's nothing to try or share" {
  set_time_limit(120s)
  tab = open_workshop()
  type_place(tab, :ada, "0", "100")
  type_place(tab, :grandma, "0", "-100")
  add_to_order(tab, [:ada, :ada])
  tab.click("Try it")
  shoot_up(tab, [35])
  expect link(tab) is not none
    and steps(tab).map(step => "{step.cut(':').0}")
      == ["Ada turned green", "Ada was cured", "Ada turned green"]
  tab.click("Edit")
  tab.click("Remove Ada")
  expect order(tab).is_empty() and tab.is_disabled("Try it") and link(tab) is none

  // Back leads to the trial's address, which now opens the workshop.
  tab.back()
  type_place(tab, :ada, "0", "100")
  add_to_order(tab, [:ada])
  expect caption(tab) == "Workshop · Not won yet"
}

test "going back to editing in the middle of a winning shot abandons it" {
  set_time_limit(120s)
  tab = open_workshop()
  build_the_line(tab)
  tab.click("Try it")
  tab.type("Power", "30")
  tab.click("Shoot")
  wait(300ms)
  tab.click("Edit")
  wait(4s)
  expect link(tab) is none and place_of(tab, "ada") == "translate(0 100)"
}

test "a win doesn't count for a street that another tab changed during the shot" {
  set_time_limit(120s)
  one = open_workshop()
  build_the_line(one)
  other = open_tab(one.address())
  one.click("Try it")
  one.type("Power", "30")
  one.click("Shoot")
  type_place(other, :cleo, "151", "0")
  wait(4s)
  expect place_of(one, "cleo") == "translate(151 0)" and one.is_visible("4 shots left")
  expect link(one) is none and link(other) is none
}

fn tab_to(tab: BrowserTab, target: Str) {
  for _ in 0..40 {
    if tab.is_focused(target) { return }
    tab.press("tab")
  }

  panic("Tab never reaches {target}")
}

fn press_on(tab: BrowserTab, target: Str, keys: [Str]) {
  tab_to(tab, target)
  for key in keys { tab.press(key) }
}

fn type_in(tab: BrowserTab, target: Str, text: Str) {
  tab_to(tab, target)
  for character in text.chars { tab.press("{character}") }
}

test "a puzzle is built, won and copied by keys alone, 320 pixels wide" {
  set_time_limit(180s)
  tab = open_tab("/")
  tab.resize(320, 568)
  tab.set_frame_rate(10)
  press_on(tab, "Puzzles", ["enter"])
  press_on(tab, "Make a puzzle", ["enter"])
  press_on(tab, css("#choose-ben"), ["space"])
  press_on(tab, "Across", ["0", "tab", "-", "9", "enter"])
  press_on(tab, "Add Ben to the order", ["space"])

  // These are the game's keys too.
  press_on(tab, "Title", ["z", "space", "r", "left", "z"])
  press_on(tab, "Try it", ["space", "space"])
  wait(4s)
  expect tab.texts(css("h2")) == ["z zr"] and place_of(tab, "ben") != "translate(0 -9)"
  tab.press("enter")
  expect tab.copied() == "https://page.test{link(tab) else ""}" and link(tab) is not none
  press_on(tab, "Edit", ["enter"])
  expect caption(tab) == "Workshop · Par 1" and place_of(tab, "ben") == "translate(0 -9)"
}

test "a miss is made the goal by keys alone, in the smallest windows" {
  set_time_limit(240s)
  (width, height) = each((320, 568), (640, 360))
  tab = open_workshop()
  tab.resize(width, height)
  tab.set_frame_rate(10)
  for (name, across, down) in [("ada", "0", "100"), ("ben", "0", "-100"), ("cleo", "150", "0")] {
    press_on(tab, css("#choose-{name}"), ["space"])
    type_in(tab, "Across", across)
    type_in(tab, "Down", down)
    tab.press("enter")
  }

  for target in ["Add Ben to the order", "Add Ada to the order", "Spare Cleo"] {
    press_on(tab, target, ["space"])
  }

  type_in(tab, "Title", "Oops")
  press_on(tab, "Try it", ["enter"] + ["down"; 10] + ["space"])
  wait(4s)
  expect verdict(tab)[0] == "Out of order" and tab.is_focused("Try again")
  tab.press("tab")
  expect tab.is_focused("Make this the goal") and not tab.overflows_horizontally(css("html, main"))
  tab.press(if width == 320 { "space" } else { "enter" })
  expect caption(tab) == "Workshop · Par 1" and tab.texts(css("h2")) == ["Oops"]
  expect order(tab) == ["1. Ada", "2. Ben"] and spared(tab) == ["Cleo"]
  expect tab.is_focused("Copy link") and not tab.overflows_horizontally(css("html, main"))
  tab.press("enter")
  sent = link(tab) else ""
  expect tab.copied() == "https://page.test{sent}"
  friend = open_tab(sent, browser: "friend")
  shoot_up(friend, [30])
  expect best(friend) == "3 of 3 stars"
}

test "the longest link opens, and has under 3,000 characters" {
  set_time_limit(120s)

  // JSON spends six bytes on this character.
  longest = fullest([:ada], "\u{1}")
  maker = open_page("/?workshop=1", saved: [json.encode(longest)])
  sent = link(maker) else ""
  expect sent.size < 3000
  expect caption(open_tab(sent, browser: "friend")) == "Shared puzzle · Par 1"
}

test "clicking about the workshop at random breaks nothing" {
  set_time_limit(180s)
  tab = open_workshop()
  build_the_line(tab)
  tab.set_frame_rate(10)
  tab.run_random_steps(60)
}
