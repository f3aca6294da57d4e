import test_tabs { css }

import ../making { on_street, open_workshop, refusal, start_puzzle, type_place }
import ../playing { place_of }

with test_tabs

test "the workshop opens with Gus alone, and keeps those who are added, moved and removed" {
  set_time_limit(120s)
  tab = open_workshop()
  expect on_street(tab) == ["Gus"] and place_of(tab, "gus") == "translate(0 300)"
  type_place(tab, :ben, "10", "-20")
  type_place(tab, :grandma, "100", "0")
  type_place(tab, :ada, "-100", "0")
  type_place(tab, :ben, "10", "-25")
  tab.click(css("#choose-grandma"))
  expect tab.value("Across") == "100" and tab.value("Down") == "0"
  tab.click("Remove Grandma")
  tab.reload()
  expect on_street(tab) == ["Gus", "Ada", "Ben"] and place_of(tab, "ben") == "translate(10 -25)"
  expect tab.texts(css(".neighbor small"))[..4] == ["-100, 0", "10, -25", "at home", "at home"]
  start_puzzle(tab)
  expect on_street(tab) == ["Gus"]
}

test "a typed place that breaks a rule is refused with the reason, and nobody moves" {
  set_time_limit(120s)
  tab = open_workshop()
  for (across, down) in [("0", "-270"), ("162", "216"), ("0", "244")] {
    type_place(tab, :ada, across, down)
    expect refusal(tab) == "" and place_of(tab, "ada") == "translate({across} {down})"
  }

  for (across, down, reason) in [
    ("0", "-271", "That’s too far out. Neighbors stand at most 270 from the middle."),
    ("163", "216", "That’s too far out. Neighbors stand at most 270 from the middle."),
    ("0", "245", "That’s too close to Gus. Pucks stand at least 56 apart."),
    ("0.5", "0", "A place is two whole numbers, such as 0 and -100."),
  ] {
    type_place(tab, :ada, across, down)
    expect refusal(tab) == reason and place_of(tab, "ada") == "translate(0 244)"
  }

  type_place(tab, :ada, "0", "100")
  type_place(tab, :ben, "56", "100")
  expect refusal(tab) == ""
  type_place(tab, :ben, "55", "100")
  expect refusal(tab) == "That’s too close to Ada. Pucks stand at least 56 apart."
  expect place_of(tab, "ben") == "translate(56 100)"
}
