import test_tabs { BrowserTab, css, open_tab, wait }

import ../playing { shoot, steps }

with test_tabs

fn drawn(tab: BrowserTab, target: Str, name: Str) -> Text {
  tab.attribute(css(target), name) else panic("{target} has no {name}")
}

test "the diagram branches where one puck passes it to two others" {
  tab = open_tab("/")
  shoot(tab, 28.5, 80)
  expect steps(tab) == [
    "Cleo turned green: caught it from Gus",
    "Dev turned green: caught it from Cleo",
    "Ben turned green: caught it from Gus",
  ]
  expect tab.texts(css(".vine .slip b")) == ["Ben turned green"]

  // The lanes are at x = 20, 62, 104 and 146, and the rows at y = 21, 63, 105 and 147.
  expect tab.count(css(".branch")) == 3 and tab.count(css(".node")) == 4
  expect drawn(tab, ".branch.row-1", "d") == "M20 21 V49 q0 14 14 14 H42"
  expect drawn(tab, ".branch.row-2", "d") == "M62 63 V91 q0 14 14 14 H84"
  expect drawn(tab, ".branch.row-3", "d") == "M20 21 V133 q0 14 14 14 H126"
  expect drawn(tab, ".node.row-3", "transform").starts_with("translate(146 147)")
  expect tab.count(css(".node.row-3 .person-ben.mood-green")) == 1
}

test "the diagram keeps pace with the shot, and forgets one that's taken back" {
  tab = open_tab("/")
  tab.type("Direction", "-15")
  tab.type("Power", "30")
  tab.click("Shoot")
  expect steps(tab).is_empty()
  wait(400ms)
  expect steps(tab) == ["Ada turned green: caught it from Gus"]
  tab.click("Take back")
  expect steps(tab).is_empty() and tab.count(css(".branch")) == 0
}

test "a stubborn neighbor has a branch from each of two pucks" {
  tab = open_tab("/?puzzle=5")
  shoot(tab, -12.5, 80)
  expect steps(tab) == [
    "Ada turned green: caught it from Gus",
    "Hank was tempted: by Ada",
    "Hank turned green: caught it from Gus",
    "Ben turned green: caught it from Hank",
  ]
  expect drawn(tab, ".to-tempted.row-2", "d") == "M62 63 V91 q0 14 14 14 H84"
  expect drawn(tab, ".to-green.row-3", "d") == "M20 21 V133 q0 14 14 14 H84"
  expect drawn(tab, ".thread", "d") == "M104 105 V147"
  expect tab.count(css(".node.row-2 .person-hank.mood-tempted")) == 1
  tab.click(css(".vine b", text: "Hank was tempted"))
  expect drawn(tab, ".puck-hank", "aria-label") == "Hank, tempted"
}

test "a cure comes from Grandma" {
  tab = open_tab("/?puzzle=8")
  shoot(tab, 13.5, 60)
  expect steps(tab) == [
    "Ada turned green: caught it from Gus",
    "Ada was cured: by Grandma",
    "Ada turned green: caught it from Gus",
  ]
  expect tab.count(css(".node.row-0 .person-grandma")) == 1
  expect tab.count(css(".node.row-2 .person-ada.mood-content")) == 1
  expect drawn(tab, ".to-content.row-2", "d") == "M116 21 V91 q0 14 -14 14 H88"
}

test "a diagram with everyone in it fits on a phone" {
  tab = open_tab("/?puzzle=12")
  tab.resize(390, 800)
  shoot(tab, 8.0, 60)
  shoot(tab, -48.5, 25)
  expect steps(tab).size == 10 and steps(tab).last() == "Elsa was cured: by Grandma"
  expect not tab.overflows_horizontally(css("html"))
    and not tab.overflows_horizontally(css(".vine"))
}

test "puzzle 12's words aren't cut off on a narrow phone" {
  set_time_limit(120s)
  (width, height) = each((320, 568), (360, 740), (375, 667))
  tab = open_tab("/?puzzle=12")
  tab.resize(width, height)
  shoot(tab, 8.0, 60)
  shoot(tab, -48.5, 25)
  expect tab.count(css(".vine li")) == 11 and steps(tab).last() == "Elsa was cured: by Grandma"
  expect not tab.overflows_horizontally(css("html, .vine, .step, .step *"))
}
