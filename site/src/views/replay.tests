import test_tabs { css, open_tab, wait }

import ../playing { greens, place_of, shoot, steps, verdict }

with test_tabs

test "a row of the diagram shows the street at that collision" {
  tab = open_tab("/")
  shoot(tab, -15.0, 30)
  tab.click(css(".vine b", text: "Ada turned green"))
  expect greens(tab) == ["gus", "ada"] and place_of(tab, "ada") == "translate(-50 120)"
  expect steps(tab).size == 2 and tab.texts(css(".to-come b")) == ["Ben turned green"]
  expect verdict(tab)[0] == "Green with envy!"
}

test "a replay goes through every shot, and can be paused" {
  tab = open_tab("/")
  shoot(tab, 0.0, 5)
  shoot(tab, 180.0, 10)
  tab.click("Replay")
  expect place_of(tab, "gus") == "translate(0 300)"
  wait(500ms)
  tab.click("Pause")
  paused_at = place_of(tab, "gus")
  wait(1s)
  expect place_of(tab, "gus") == paused_at and paused_at != "translate(0 300)"
  tab.click("Replay")
  wait(2s)
  expect place_of(tab, "gus") == "translate(0 380)" and tab.is_visible("Replay")
}

test "winding shows a moment and its tracks, and the next shot still starts from the end" {
  tab = open_tab("/")
  expect tab.is_disabled("Replay")
  shoot(tab, 0.0, 5)
  tab.type("Wind through the shots", "25")
  expect place_of(tab, "gus") == "translate(0 280)" and tab.count(css(".route")) == 0
  expect tab.attribute(css(".green-track"), "d") == "M0 300 L0 280"
  tab.click("Shoot")
  wait(2s)
  expect tab.attribute(css(".green-track"), "d")
    == "M0 220 L0 140.4 M0 140.4 L0.1 140.1 M-50 120 L-50.1 119.9"
}

test "starting over ends a replay" {
  tab = open_tab("/")
  shoot(tab, 0.0, 5)
  tab.click("Replay")
  wait(200ms)
  tab.click("Start over")
  wait(2s)
  expect place_of(tab, "gus") == "translate(0 300)" and tab.is_disabled("Replay")
}

test "aiming ends a look back" {
  tab = open_tab("/")
  shoot(tab, 0.0, 5)
  tab.type("Wind through the shots", "25")
  tab.type("Power", "6")
  expect place_of(tab, "gus") == "translate(0 220)" and tab.count(css(".route")) == 1
}

test "a shot ends a replay, and plays at its own pace" {
  tab = open_tab("/")
  shoot(tab, 180.0, 5)
  tab.click("Replay")
  wait(200ms)
  tab.click("Shoot")
  expect tab.count(css("[aria-label=Pause]")) == 0 and tab.is_disabled("Replay")
  wait(2s)
  expect place_of(tab, "gus") == "translate(0 326)"
}

test "a collision that's at the very moment on show is still to come" {
  // Gus covers 136 of 400 before he meets Cleo, which is exactly 34 notches. She goes on to Ben.
  tab = open_tab("/?puzzle=4")
  shoot(tab, 0.0, 25)
  tab.type("Wind through the shots", "34")
  expect greens(tab) == ["gus"]
    and tab.texts(css(".to-come b")) == ["Cleo turned green", "Ben turned green"]
  tab.type("Wind through the shots", "35")
  expect greens(tab) == ["gus", "cleo"] and tab.texts(css(".to-come b")) == ["Ben turned green"]
}
