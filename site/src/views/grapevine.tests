import test_tabs { BoundingBox, BrowserTab, css, open_tab, wait }

import ../playing { shoot, steps }

with test_tabs

fn drawn(tab: BrowserTab, target: Str, name: Str) -> Text {
  tab.attribute(css(target), name) else panic("{target} has no {name}")
}

test "the diagram branches where one puck passes it to two others" {
  tab = open_tab("/")
  shoot(tab, 28.5, 80)
  expect steps(tab) == [
    "Cleo turned green: caught it from Gus",
    "Dev turned green: caught it from Cleo",
    "Ben turned green: caught it from Gus",
  ]
  expect tab.texts(css(".vine .slip b")) == ["Ben turned green"]

  // The lanes are at x = 20, 62, 104 and 146, and the rows at y = 21, 63, 105 and 147.
  expect tab.count(css(".branch")) == 3 and tab.count(css(".node")) == 4
  expect drawn(tab, ".branch.row-1", "d") == "M20 21 V49 q0 14 14 14 H42"
  expect drawn(tab, ".branch.row-2", "d") == "M62 63 V91 q0 14 14 14 H84"
  expect drawn(tab, ".branch.row-3", "d") == "M20 21 V133 q0 14 14 14 H126"
  expect drawn(tab, ".node.row-3", "transform").starts_with("translate(146 147)")
  expect tab.count(css(".node.row-3 .person-ben.mood-green")) == 1
}

test "the diagram keeps pace with the shot, and forgets one that's taken back" {
  tab = open_tab("/")
  tab.type("Direction", "-15")
  tab.type("Power", "30")
  tab.click("Shoot")
  expect steps(tab).is_empty()
  wait(400ms)
  expect steps(tab) == ["Ada turned green: caught it from Gus"]
  tab.click("Take back")
  expect steps(tab).is_empty() and tab.count(css(".branch")) == 0
}

test "a stubborn neighbor has a branch from each of two pucks" {
  tab = open_tab("/?puzzle=5")
  shoot(tab, -12.5, 80)
  expect steps(tab) == [
    "Ada turned green: caught it from Gus",
    "Hank was tempted: by Ada",
    "Hank turned green: caught it from Gus",
    "Ben turned green: caught it from Hank",
  ]
  expect drawn(tab, ".to-tempted.row-2", "d") == "M62 63 V91 q0 14 14 14 H84"
  expect drawn(tab, ".to-green.row-3", "d") == "M20 21 V133 q0 14 14 14 H84"
  expect drawn(tab, ".thread", "d") == "M104 105 V147"
  expect tab.count(css(".node.row-2 .person-hank.mood-tempted")) == 1
  tab.click(css(".vine b", text: "Hank was tempted"))
  expect drawn(tab, ".puck-hank", "aria-label") == "Hank, tempted"
}

test "a cure comes from Grandma" {
  tab = open_tab("/?puzzle=8")
  shoot(tab, 13.5, 60)
  expect steps(tab) == [
    "Ada turned green: caught it from Gus",
    "Ada was cured: by Grandma",
    "Ada turned green: caught it from Gus",
  ]
  expect tab.count(css(".node.row-0 .person-grandma")) == 1
  expect tab.count(css(".node.row-2 .person-ada.mood-content")) == 1
  expect drawn(tab, ".to-content.row-2", "d") == "M116 21 V91 q0 14 -14 14 H88"
}

test "puzzle 12's words aren't cut off on a narrow phone" {
  set_time_limit(120s)
  (width, height) = each((320, 568), (360, 740), (375, 667), (390, 800))
  tab = open_tab("/?puzzle=12")
  tab.resize(width, height)
  shoot(tab, 8.0, 60)
  shoot(tab, -48.5, 25)
  expect tab.count(css(".vine li")) == 11 and steps(tab).last() == "Elsa was cured: by Grandma"
  expect_readable(tab)
}

fn middle(box: BoundingBox) -> F64 { box.y + box.height / 2.0 }

// Each row's words are whole, at full size, and level with the face that they're about.
fn expect_readable(tab: BrowserTab) {
  expect not tab.overflows_horizontally(css("html, .vine, .step, .step *"))
  (vine, picture) = (tab.bounding_box(css(".vine")), tab.bounding_box(css(".vine > svg")))
  rows = tab.bounding_boxes(css(".vine li"))
  (headlines, details) =
    (tab.bounding_boxes(css(".step b")), tab.bounding_boxes(css(".step small")))
  faces =
    tab.bounding_boxes(css(".node.row-0:has(.person-gus) > circle, .node:not(.row-0) > circle"))
  expect faces.size == rows.size
  for index, row in rows {
    for (words, least_height) in [(headlines[index], 15.0), (details[index], 14.0)] {
      expect picture.x + picture.width <= words.x and words.x + words.width <= vine.x + vine.width
      expect row.y <= words.y and words.y + words.height <= row.y + row.height
      expect words.height >= least_height
    }

    face = faces[index]
    expect middle(face).is_near(middle(row), 1.0) and face.x + face.width <= row.x
    expect face.width >= 20.0 and face.width.is_near(face.height, 0.5)
  }

  // A branch starts at a face and ends at one, however narrow the picture is.
  all_faces = tab.bounding_boxes(css(".node > circle"))
  for row in 1..rows.size {
    line = tab.bounding_box(css(".branch.row-{row}"))
    (face, ends) = (faces[row], [line.x, line.x + line.width])
    expect (line.y + line.height).is_near(middle(face), 3.0)
    expect ends.any(x => (x - face.x - face.width / 2.0).abs() < face.width * 0.75)
    expect all_faces.any(giver => {
      line.y.is_near(middle(giver), 3.0)
        and ends.any(x => x.is_near(giver.x + giver.width / 2.0, 3.0))
    })
  }
}

test "with any number of people in the diagram, every row can be read in any window" {
  set_time_limit(180s)

  // Of a fan of first shots, these make the longest diagram for each number of lanes.
  (people, degrees, power) = each(
    (2, 88.0, 100),
    (3, 28.0, 60),
    (4, 82.0, 30),
    (5, 27.0, 60),
    (6, 27.0, 100),
    (7, 16.0, 100),
    (8, 12.0, 100),
    (9, 68.0, 100),
  )

  tab = open_tab("/?puzzle=12")
  shoot(tab, degrees, power)
  expect Person.all.count(person => tab.count(css(".node .person-{person.name}")) > 0) == people
  for (width, height) in [(320, 568), (360, 740), (375, 667), (640, 360), (921, 920), (1280, 800)] {
    tab.resize(width, height)
    expect_readable(tab)
  }
}
