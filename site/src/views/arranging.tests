import test_tabs { BrowserTab, css, open_tab }

import ../making {
  build_the_line, caption, on_street, open_workshop, order, refusal, shoot_up, start_puzzle,
  type_place,
}
import ../opening { open_page }
import ../playing { place_of }

with test_tabs

fn pick_up(tab: BrowserTab, x: F64, y: F64) {
  tab.point_at(css(".board"), x, y)
  tab.pointer_down()
}

fn drop_at(tab: BrowserTab, x: F64, y: F64) {
  tab.point_at(css(".board"), x, y)
  tab.pointer_up()
}

test "a neighbor is dragged out, moved without jumping to the hand, and dragged home" {
  set_time_limit(120s)
  tab = open_workshop()
  build_the_line(tab)
  pick_up(tab, 0.0, -370.0)
  drop_at(tab, -120.2, 49.8)
  expect place_of(tab, "grandma") == "translate(-120 50)" and tab.value("Across") == "-120"
  pick_up(tab, 10.0, 110.0)
  drop_at(tab, 110.0, 210.0)
  expect place_of(tab, "ada") == "translate(100 200)"
  pick_up(tab, 100.0, 200.0)
  drop_at(tab, -375.0, 90.0)
  tab.reload()
  expect on_street(tab) == ["Gus", "Ben", "Cleo", "Grandma"] and order(tab) == ["1. Ben"]
}

test "a drop that breaks a rule is refused with the reason, and changes nothing" {
  set_time_limit(120s)
  tab = open_workshop()
  build_the_line(tab)
  for (from, x, y, reason) in [
    (100.0, 0.0, -50.0, "That’s too close to Ben. Pucks stand at least 56 apart."),
    (100.0, 280.0, 0.0, "That’s too far out. Neighbors stand at most 270 from the middle."),
    (100.0, 700.0, 0.0, "That’s too far out. Neighbors stand at most 270 from the middle."),
    (300.0, -100.0, 0.0, "Gus always starts at the mouth of the street."),
  ] {
    pick_up(tab, 0.0, from)
    drop_at(tab, x, y)
    expect refusal(tab) == reason and order(tab) == ["1. Ada", "2. Ben"]
    expect place_of(tab, "ada") == "translate(0 100)" and place_of(tab, "gus") == "translate(0 300)"
  }
}

test "an unsteady click only chooses someone, and Escape calls off a drag" {
  set_time_limit(120s)
  tab = open_workshop()
  build_the_line(tab)
  pick_up(tab, 0.0, -100.0)
  drop_at(tab, 3.0, -102.0)
  expect place_of(tab, "ben") == "translate(0 -100)" and tab.is_visible("Move Ben")
  pick_up(tab, 0.0, -100.0)
  tab.point_at(css(".board"), -100.0, -100.0)
  expect place_of(tab, "ben") == "translate(-100 -100)"
  tab.press("escape")
  tab.pointer_up()
  expect place_of(tab, "ben") == "translate(0 -100)"
}

fn carry_ben_aside(tab: BrowserTab) {
  pick_up(tab, 0.0, -100.0)
  tab.point_at(css(".board"), -100.0, -100.0)
  expect place_of(tab, "ben") == "translate(-100 -100)"
}

test "a drag is called off when the window loses the focus, or another tab edits the street" {
  set_time_limit(120s)
  tab = open_workshop()
  build_the_line(tab)
  other = open_tab(tab.address())
  tab.click("Try it")
  shoot_up(tab, [30])
  tab.click("Edit")
  carry_ben_aside(tab)
  tab.hide()
  tab.show()
  tab.pointer_up()
  expect place_of(tab, "ben") == "translate(0 -100)" and caption(tab) == "Workshop · Par 1"
  carry_ben_aside(tab)
  type_place(other, :cleo, "151", "0")
  tab.pointer_up()
  expect place_of(tab, "ben") == "translate(0 -100)" and place_of(tab, "cleo") == "translate(151 0)"
  expect caption(tab) == "Workshop · Not won yet"
}

test "a finger drags on the narrowest phone, and a second finger or an interruption drops nobody" {
  set_time_limit(120s)
  tab = open_page("/", window: (320, 568), has_touch: true)
  start_puzzle(tab)
  tab.finger_down(css(".board"), 0.0, -370.0)
  tab.finger_move(css(".board"), 0.0, 0.0)
  tab.cancel_touch()
  expect on_street(tab) == ["Gus"]
  tab.finger_down(css(".board"), 0.0, -370.0)
  tab.finger_down(css(".board"), -375.0, 90.0, finger: 2)
  tab.finger_move(css(".board"), 100.0, -50.0)
  tab.finger_up(finger: 2)
  tab.finger_move(css(".board"), 100.0, 50.0)
  tab.finger_up()
  tab.reload()
  expect on_street(tab) == ["Gus", "Grandma"] and place_of(tab, "grandma") == "translate(100 50)"
}
