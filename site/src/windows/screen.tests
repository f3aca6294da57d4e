// What the tests in this folder share. They check what's in view in windows of many shapes.
import test_tabs { BrowserTab, css }

import ../opening { open_page }

pub data Screen { tab: BrowserTab, width: Int, height: Int }

// The smallest, the squarest and the flattest, and some on each side of where the layout changes.
pub const wide_windows: List<(Int, Int)> = [
  (640, 360), (640, 504), (640, 505), (640, 639), (844, 390), (900, 700), (921, 920), (932, 430),
  (992, 991), (993, 505), (993, 691), (993, 692), (993, 992), (1280, 504), (1920, 360),
  (3840, 2160),
]

pub const upright_windows: List<(Int, Int)> = [(320, 568), (390, 844), (768, 1024)]

// A touch screen gets bigger buttons, which take more room.
pub fn open_in(
  width: Int,
  height: Int,
  address: Str,
  saved: [Str] = [],
  has_touch: Bool = false,
) -> Screen {
  Screen {
    tab: open_page(address, saved: saved, window: (width, height), has_touch: has_touch),
    width,
    height,
  }
}

pub fn Screen.resize(edit self, width: Int, height: Int) {
  @tab.resize(width, height)
  (@width, @height) = (width, height)
}

// Everything that these match is wholly in the window, and none of it overlaps or has scrolled
// under the header.
pub fn Screen.expect_in_view(self, selectors: [Str]) {
  boxes = (["header"] + selectors).flat_map(selector => @tab.bounding_boxes(css(selector)))
  for index, box in boxes {
    expect 0.0 <= box.x and box.x + box.width <= F64(@width)
    expect 0.0 <= box.y and box.y + box.height <= F64(@height)
    expect not boxes[..index].any(other => other.overlaps(box))
  }
}

pub fn Screen.expect_street_with(self, selectors: [Str]) {
  @expect_in_view([".board"] + selectors)
  expect @tab.bounding_box(css(".board")).height > F64(@height) / 2.0
  expect not @tab.overflows_horizontally(css("html, main, .shot"))
}

pub fn Screen.expect_opening(self) {
  @expect_street_with([".goal .portrait, .goal .who", ".shot button"])
}

pub fn Screen.expect_ending(self) { @expect_street_with([".verdict h3", ".verdict .primary"]) }

// An upright phone may have scrolled the header away. Scrolling stops on a whole pixel.
pub fn Screen.expect_wholly_shown(self, selector: Str) {
  box = @tab.bounding_box(css(selector))
  expect 0.0 <= box.y and box.y + box.height < F64(@height) + 1.0
  expect not @tab.overflows_horizontally(css("html, main, .shot, {selector}"))
}
