// The diagram's room for three rows, under the most that can be above it.
import json
import test_tabs { BoundingBox, css }

import ../playing { shoot }
import ../rules/building { drafted, fullest, put }
import ../rules/people { Person }
import ./screen { Screen, open_in, upright_windows, wide_windows }

with test_tabs

// The diagram, and each part that it scrolls in. In a short window, `.side` has no box.
fn scrolling_parts(screen: Screen) -> List<BoundingBox> {
  screen.tab.bounding_boxes(
    css(if screen.height > 504 { "main, .side, .vine" } else { "main, .vine" })
  )
}

fn expect_room_for_rows(screen: Screen) {
  rows = screen.tab.bounding_boxes(css(".vine li"))
  needed = F64(min(rows.size, 3)) * rows[0].height
  for part in scrolling_parts(screen) { expect part.height >= needed }
  expect not screen.tab.overflows_horizontally(css("html, main, .shot, .vine"))
}

// The browser scrolls when the focus moves, and stops on a whole pixel.
fn expect_row_in_reach(screen: Screen, number: Int) {
  step = css(".vine li:nth-child({number}) .step")
  for target in ["Edit", step] { screen.tab.focus(target) }
  row = screen.tab.bounding_box(step)
  whole = BoundingBox { x: 0.0, y: 0.0, width: F64(screen.width), height: F64(screen.height) }
  for part in scrolling_parts(screen) + [whole] {
    expect part.y - 1.0 < row.y and row.y + row.height < part.y + part.height + 1.0
  }
}

test "a long story and a refusal leave room for the diagram on a tablet" {
  set_time_limit(120s)
  var draft =
    drafted([put(:ada, 0, 244), put(:grandma, 0, 180), put(:ben, 150, 0), :add_to_order(:ben)])
  draft.set_title("THE DAY THAT GUS BROUGHT THE MOWER HOME")
  draft.set_story(
    "GUS HAS BOUGHT A MOWER, AND THE WHOLE STREET IS WATCHING FROM BEHIND THE CURTAINS. ADA MUST "
      + "HEAR OF IT FIRST, AND THEN BEN, BUT CLEO HAS ONLY JUST PAID OFF HER OWN, SO PLEASE KEEP "
      + "HER OUT OF IT ALL."
  )

  var screen = open_in(640, 360, "/?try=1", saved: [json.encode(draft)], has_touch: true)
  screen.resize(1024, each(768, 1366))
  shoot(screen.tab, 0.0, 100)
  screen.tab.tap("Make this the goal")
  screen.expect_wholly_shown("[role=alert]#reason")
  expect screen.tab.count(css(".vine li")) == 18
  expect_room_for_rows(screen)
  for number in 1..=18 { expect_row_in_reach(screen, number) }
}

fn expect_diagram_in_any_window(edit screen: Screen) {
  for (width, height) in wide_windows + upright_windows + [(921, 922), (1024, 1366)] {
    screen.resize(width, height)
    expect_room_for_rows(screen)
    for number in [1, screen.tab.count(css(".vine li"))] { expect_row_in_reach(screen, number) }
  }
}

// The fullest puzzle, in which Ada rattles as she does in `the_rattle`.
fn try_rattle(order: [Person], word: Str) -> Screen {
  var draft = fullest(order, word)
  for change in [put(:ada, 0, 244), put(:grandma, 0, 180)] { draft.apply(change) }
  open_in(640, 360, "/?try=1", saved: [json.encode(draft)], has_touch: true)
}

test "the diagram has room for three rows in any window, before and after a win" {
  set_time_limit(240s)
  var screen = try_rattle(List.filled(8, Person.ada), "W")
  expect_diagram_in_any_window(edit screen)
  shoot(screen.tab, 0.0, 85)
  expect screen.tab.count(css(".sharing")) == 1
  expect_diagram_in_any_window(edit screen)
}

test "the diagram has room for three rows in any window, before and after a refused chain" {
  set_time_limit(240s)

  // The shot leaves the first of these open, and loses the second.
  (order, word) = each(
    (List.filled(1, Person.ben), "Ǆ".repeat(11) + " "),
    (List.filled(4, Person.ben), "WWWWWWWWWWWWWWWWWWW "),
  )

  var screen = try_rattle(order, word)
  expect_diagram_in_any_window(edit screen)
  shoot(screen.tab, 0.0, 95)
  screen.tab.tap("Make this the goal")
  expect screen.tab.count(css("#reason")) == 1
  expect_diagram_in_any_window(edit screen)
}
