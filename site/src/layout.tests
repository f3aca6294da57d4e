// What's in view, without scrolling, in a window that's wider than it is tall.
import test_tabs { BrowserTab, css, open_blank_tab }

import ./playing { shoot, verdict }

with test_tabs

data Screen { tab: BrowserTab, width: Int, height: Int }

fn open_in(width: Int, height: Int, address: Str) -> Screen {
  tab = open_blank_tab()
  tab.resize(width, height)
  tab.visit(address)
  Screen { tab, width, height }
}

// Everything that these match is wholly in the window, and none of it overlaps.
fn Screen.expect_in_view(self, selectors: [Str]) {
  boxes = selectors.flat_map(selector => @tab.bounding_boxes(css(selector)))
  for index, box in boxes {
    expect 0.0 <= box.x and box.x + box.width <= F64(@width)
    expect 0.0 <= box.y and box.y + box.height <= F64(@height)
    expect not boxes[..index].any(other => other.overlaps(box))
  }
}

test "a first visit in a small wide window shows the street, the prompt, the order and Shoot" {
  (width, height) = each((844, 390), (900, 700))
  screen = open_in(width, height, "/")
  expect screen.tab.texts(css(".goal .who")) == ["Ada", "Ben"]
  screen.expect_in_view([".board", ".goal li", "#shoot"])
  screen.expect_in_view([".prompt"])
}

test "the longest order fits beside the street in the smallest wide window" {
  screen = open_in(640, 360, "/?puzzle=12")
  expect screen.tab.count(css(".goal li")) == 7
  screen.expect_in_view([".board", ".goal li", "#shoot"])
}

test "a win on a sideways phone shows the street, the headline and Next puzzle" {
  screen = open_in(844, 390, "/?puzzle=4")
  shoot(screen.tab, -21.0, 65)
  expect verdict(screen.tab)[0] == "Green with envy!"
  expect screen.tab.texts(css(".verdict .primary")) == ["Next puzzle"]
  screen.expect_in_view([".board", ".verdict h3", ".verdict .primary"])
}
