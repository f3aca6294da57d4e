import test_tabs { css, open_tab, wait }

import ./playing { aim_of, place_of, shoot, verdict }

with test_tabs

test "a puzzle can be won, and the next opened, by keys alone" {
  tab = open_tab("/")
  for key in [
    "shift+left", "shift+left", "shift+left", "left", "left", "right", "down", "down", "up",
  ] {
    tab.press(key)
  }

  expect aim_of(tab) == ["-15.5°", "39%"]
  tab.press("space")
  wait(3s)
  expect verdict(tab)[0] == "Green with envy!"
  tab.press("space")
  expect tab.texts(css("h2")) == ["Word Gets Around"] and tab.is_visible("3 shots left")
}

test "a second press during a shot does nothing, and Z takes the shot back" {
  tab = open_tab("/")
  tab.type("Power", "5")
  tab.press("space")
  tab.press("space")
  wait(2s)
  expect place_of(tab, "gus") == "translate(0 220)"
  tab.press("z")
  expect place_of(tab, "gus") == "translate(0 300)"
}

test "a win stays on show when Space is let go after the shot has ended" {
  tab = open_tab("/")
  tab.set_frame_rate(10)
  tab.type("Direction", "-15")
  tab.key_down("space")
  wait(3s)
  tab.key_repeat("space")
  tab.key_up("space")
  expect verdict(tab).first() == "Green with envy!"
}

test "a held key takes one shot and does nothing more, however that shot ends" {
  set_time_limit(120s)
  (control, key) = each(("Power", "space"), ("Shoot", "space"), ("Shoot", "enter"))
  (degrees, power, ending) = each(
    ("0", "5", "2 shots left"),
    ("-15", "30", "Green with envy!"),
    ("28.5", "80", "Out of order"),
  )

  tab = open_tab("/")
  tab.set_frame_rate(10)
  tab.type("Direction", degrees)
  tab.type("Power", power)
  tab.focus(control)
  tab.key_down(key)
  for _ in 0..4 {
    wait(1s)
    tab.key_repeat(key)
  }

  tab.key_up(key)
  wait(4s)
  expect tab.texts(css(".shots-left, .verdict h3")) == [ending]
}

test "a slider that has the focus keeps the arrow keys" {
  tab = open_tab("/")
  tab.press_in("Power", "right")
  expect aim_of(tab) == ["0.0°", "41%"]
}

test "keys don't reach the game while the help is open" {
  tab = open_tab("/")
  tab.click("How to play")
  expect tab.is_visible("Aim far left")
  tab.press("left")
  tab.press("escape")
  expect tab.count(css("dialog")) == 0 and aim_of(tab) == ["0.0°", "40%"]
  tab.press("left")
  tab.press("space")
  expect tab.count(css("dialog")) == 0 and tab.is_visible("2 shots left")
}

test "Space shoots the shot that the hint has lined up" {
  tab = open_tab("/")
  tab.click("Show me how")
  tab.press("space")
  wait(3s)
  expect verdict(tab).first() == "Green with envy!"
}

test "Space does nothing once the attempt is over" {
  tab = open_tab("/?puzzle=4")
  shoot(tab, 0.0, 10)
  tab.type("Wind through the shots", "25")
  tab.press_in("Wind through the shots", "space")
  wait(2s)
  expect verdict(tab)[0] == "Poor Cleo" and place_of(tab, "gus") == "translate(0 260)"
}

test "every key that aims brings the whole street into view, in any window" {
  set_time_limit(120s)
  (width, height) = each((320, 568), (640, 360), (900, 700), (932, 340), (1280, 600))
  tab = open_tab("/?puzzle=12")
  tab.resize(width, height)
  for command in commands.filter(command => command.id is :turn(_) | :power(_)) {
    tab.press(command.keys)
    board = tab.bounding_box(css(".board"))

    // A page scrolls by whole pixels.
    expect board.y > -1.0 and board.y + board.height < F64(height) + 1.0
    expect tab.is_focused("Shoot")
  }
}
