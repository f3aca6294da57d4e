import test_tabs { css, open_tab, wait }

import ./making { open_workshop, type_place }
import ./playing { aim_of, greens, place_of, shoot, title, verdict }

with test_tabs

test "the first puzzle opens with only Gus and his lawn green" {
  tab = open_tab("/")
  expect tab.texts(css("h2")) == ["The New Mower"]
  expect tab.texts(css(".name")) == ["Gus", "Ada", "Ben", "Cleo", "Dev"]
  expect tab.attribute(css(".puck-ada"), "transform") == "translate(-50 120)"
  expect tab.count(css(".puck .mood-green")) == 1 and tab.count(css(".puck-gus .mood-green")) == 1
  expect tab.count(css(".lush")) == 1 and tab.count(css(".lawn-gus.lush")) == 1
}

test "README.md's first game goes as it says" {
  set_time_limit(120s)
  tab = open_tab("/")
  expect title(tab) == "The New Mower" and tab.texts(css(".goal .who")) == ["Ada", "Ben"]
  for _ in 0..3 { tab.press("shift+left") }
  for _ in 0..10 { tab.press("down") }
  expect aim_of(tab) == ["-15.0°", "30%"]
  tab.click("Shoot")
  wait(4s)
  expect verdict(tab) == ["Green with envy!", "Solved in 1 shot. Par is 1."]
  expect tab.count(css(".verdict .earned")) == 3
  expect tab.texts(css(".step b, .step small")) == [
    "Gus got a mower", "and it all began", "Ada turned green", "caught it from Gus",
    "Ben turned green", "caught it from Ada",
  ]
  tab.click(css(".step b", text: "Ada turned green"))
  expect greens(tab) == ["gus", "ada"]
  tab.click("Next puzzle")
  expect tab.address() == "/?puzzle=2"
}

test "a newcomer is told how to shoot before each first shot, until a puzzle is won" {
  set_time_limit(120s)
  prompt = "Drag back from Gus, and let go"
  tab = open_tab("/")
  expect tab.is_visible(prompt)
  shoot(tab, 0.0, 5)
  expect not tab.is_visible(prompt)
  tab.click("Start over")
  expect tab.is_visible(prompt)
  shoot(tab, -15.0, 30)
  tab.click("Try again")
  expect not tab.is_visible(prompt)
  tab.visit("/?puzzle=2")
  expect not tab.is_visible(prompt)
}

test "a new workshop says how to begin, until someone is placed" {
  prompt = "Drag a neighbor onto the street"
  tab = open_workshop()
  expect tab.is_visible(prompt)
  type_place(tab, :ada, "0", "100")
  expect not tab.is_visible(prompt)
}

test "each house shows the number that settles its owner's ties" {
  tab = open_tab("/")
  expect tab.texts(css(".owner"))
    == ["Gus", "Ada", "Ben", "Cleo", "Grandma", "Dev", "Elsa", "Hank", "Iris"]
  expect tab.texts(css(".house-number")) == ["1", "2", "3", "4", "5", "6", "7", "8", "9"]
}

test "a puzzle with a par of two has four shots" {
  expect open_tab("/?puzzle=10").texts(css(".shots-left")) == ["4 shots left"]
}

test "a shot that hits nobody slides 16 units for each point of power" {
  tab = open_tab("/")
  shoot(tab, 0.0, 9)
  expect place_of(tab, "gus") == "translate(0 156)"
  expect tab.texts(css(".shots-left")) == ["2 shots left"]
}

test "pucks turn green as they're hit, and not before" {
  tab = open_tab("/")
  tab.type("Direction", "-15")
  tab.type("Power", "30")
  tab.click("Shoot")
  wait(150ms)
  expect greens(tab) == ["gus"] and tab.is_disabled("Shoot")
  wait(250ms)
  expect greens(tab) == ["gus", "ada"]
  wait(2s)
  expect greens(tab) == ["gus", "ada", "ben"]
  expect tab.count(css(".lush")) == 3 and tab.count(css(".lawn-ben.lush")) == 1
}

test "taking back undoes one shot, starting over undoes them all, and both restore the aim" {
  tab = open_tab("/")
  expect tab.is_disabled("Take back") and tab.is_disabled("Start over")
  shoot(tab, 0.0, 9)
  shoot(tab, 90.0, 5)
  tab.type("Power", "77")
  tab.click("Take back")
  expect place_of(tab, "gus") == "translate(0 156)" and aim_of(tab) == ["90.0°", "5%"]
  shoot(tab, 90.0, 5)
  tab.click("Start over")
  expect place_of(tab, "gus") == "translate(0 300)" and aim_of(tab) == ["0.0°", "9%"]
}

test "a shot can be taken back while the pucks are still moving" {
  tab = open_tab("/")
  tab.click("Shoot")
  wait(300ms)
  tab.click("Take back")
  expect not tab.is_disabled("Shoot")
  wait(4s)
  expect place_of(tab, "gus") == "translate(0 300)" and greens(tab) == ["gus"]
  expect tab.texts(css(".shots-left")) == ["3 shots left"] and not tab.is_disabled("Shoot")
}

test "the neighbors remark on their changes" {
  tab = open_tab("/?puzzle=8")
  shoot(tab, 13.5, 60)
  expect tab.count(css(".ripple")) == 3
  expect tab.texts(css(".bubble text"))
    == ["Is that cordless?", "Mine’s fine, really.", "Have a cookie, dear.", "Is that cordless?"]
}

test "the sound stays off after a reload" {
  tab = open_tab("/")
  expect tab.attribute("Sound", "aria-pressed") == "true"
  tab.click("Sound")
  tab.reload()
  expect tab.attribute("Sound", "aria-pressed") == "false"
}

test "clicking about at random breaks nothing" {
  set_time_limit(180s)
  tab = open_tab("/?puzzle=12")
  tab.set_frame_rate(10)
  tab.run_random_steps(60)
}
