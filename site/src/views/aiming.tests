import test_tabs { BrowserTab, css, open_tab, wait }

import ../opening { open_page }
import ../playing { aim_of, greens }

with test_tabs

fn move_to(tab: BrowserTab, x: F64, y: F64) { tab.point_at(css(".board"), x, y) }

fn pull_gus_back(tab: BrowserTab) {
  move_to(tab, 10.0, 290.0)
  tab.pointer_down()
  move_to(tab, 21.5, 380.0)
}

fn has_shot(tab: BrowserTab) -> Bool { tab.texts(css(".shots-left")) != ["3 shots left"] }

test "pulling Gus back and letting go shoots him the other way" {
  tab = open_tab("/")
  pull_gus_back(tab)
  expect aim_of(tab) == ["-15.0°", "44%"] and not has_shot(tab)
  tab.pointer_up()
  wait(3s)
  expect greens(tab).starts_with(["gus", "ada", "ben"])
}

test "a drag can start anywhere" {
  tab = open_tab("/")
  move_to(tab, 200.0, 100.0)
  tab.pointer_down()
  move_to(tab, 0.0, 100.0)
  expect aim_of(tab) == ["90.0°", "100%"]
  tab.pointer_up()
  expect has_shot(tab)
}

test "a click on the edge of Gus isn't a shot, even from an unsteady hand" {
  tab = open_tab("/")
  move_to(tab, 0.0, 322.0)
  tab.pointer_down()
  move_to(tab, 0.0, 325.0)
  tab.pointer_up()
  expect not has_shot(tab) and aim_of(tab) == ["0.0°", "40%"]
}

test "Escape, or going back to the start, calls a drag off and restores the aim" {
  tab = open_tab("/")
  pull_gus_back(tab)
  if each(true, false) { tab.press("escape") } else { move_to(tab, 2.0, 302.0) }
  tab.pointer_up()
  expect not has_shot(tab) and aim_of(tab) == ["0.0°", "40%"]
}

test "a drag is called off when the window loses the focus" {
  tab = open_tab("/?puzzle=1")
  move_to(tab, 200.0, 100.0)
  tab.pointer_down()
  move_to(tab, 0.0, 100.0)
  expect aim_of(tab) == ["90.0°", "100%"]
  tab.hide()
  tab.show()
  tab.pointer_up()
  expect not has_shot(tab) and aim_of(tab) == ["0.0°", "40%"]
}

test "a drag that begins while the pucks are moving does nothing" {
  tab = open_tab("/")
  tab.type("Power", "5")
  tab.click("Shoot")
  pull_gus_back(tab)
  wait(3s)
  tab.pointer_up()
  expect tab.texts(css(".shots-left")) == ["2 shots left"]
}

test "a drag is over once Space has taken its shot" {
  tab = open_tab("/")
  move_to(tab, 200.0, 100.0)
  tab.pointer_down()
  move_to(tab, 200.0, 140.0)
  tab.press("space")
  wait(2s)
  tab.pointer_up()
  expect tab.texts(css(".shots-left")) == ["2 shots left"]
}

test "a finger can shoot, and a second finger doesn't interfere" {
  tab = open_page("/", window: (390, 800), has_touch: true)
  tab.finger_down(css(".board"), 200.0, 100.0)
  tab.finger_move(css(".board"), 200.0, 260.0)
  tab.finger_down(css(".board"), -200.0, 0.0, finger: 2)
  tab.finger_move(css(".board"), -100.0, 0.0, finger: 2)
  tab.finger_up(finger: 2)
  expect not has_shot(tab)
  tab.finger_up()
  expect has_shot(tab) and aim_of(tab) == ["0.0°", "100%"]
}

test "the guide ends where Gus will stop, or meet someone, or hit a second wall" {
  tab = open_tab("/")
  tab.type("Power", "5")
  expect tab.attribute(css(".route"), "points") == "0 300 0 220" and tab.count(css(".parting")) == 0

  // Ada is 50 to the left of his path, and they touch when their middles are 54 apart.
  tab.type("Power", "40")
  expect tab.attribute(css(".route"), "points") == "0 300 0 140.4"
  expect tab.count(css(".parting")) == 2

  tab.type("Direction", "90")
  expect tab.attribute(css(".route"), "points") == "0 300 63 300 -63 300"
}

test "the arrows show which way each puck will leave" {
  // Gus meets Grandma head on at y = 124, and comes straight back with all of his speed.
  tab = open_tab("/?puzzle=6")
  expect tab.attribute(css(".parting"), "d") == "M0 151 L0 221"
}
