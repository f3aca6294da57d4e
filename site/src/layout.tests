// What's in view, without scrolling, in a window that's wider than it is tall.
import json
import test_tabs { BoundingBox, BrowserTab, css, wait }

import ./making { caption }
import ./opening { open_page }
import ./playing { aim_of, shoot, start_shot, start_shot_as_shown, verdict }
import ./rules/building { drafted, fullest, put, the_rattle }
import ./rules/link
import ./rules/people { Person }

with test_tabs

data Screen { tab: BrowserTab, width: Int, height: Int }

// A touch screen gets bigger buttons, which take more room.
fn open_in(
  width: Int,
  height: Int,
  address: Str,
  saved: [Str] = [],
  has_touch: Bool = false,
) -> Screen {
  Screen {
    tab: open_page(address, saved: saved, window: (width, height), has_touch: has_touch),
    width,
    height,
  }
}

// Everything that these match is wholly in the window, and none of it overlaps or has scrolled
// under the header.
fn Screen.expect_in_view(self, selectors: [Str]) {
  boxes = (["header"] + selectors).flat_map(selector => @tab.bounding_boxes(css(selector)))
  for index, box in boxes {
    expect 0.0 <= box.x and box.x + box.width <= F64(@width)
    expect 0.0 <= box.y and box.y + box.height <= F64(@height)
    expect not boxes[..index].any(other => other.overlaps(box))
  }
}

test "a first visit in a small wide window shows the street, the prompt, the order and Shoot" {
  (width, height) = each((844, 390), (900, 700))
  screen = open_in(width, height, "/")
  expect screen.tab.texts(css(".goal .who")) == ["Ada", "Ben"]
  screen.expect_in_view([".board", ".goal li", "#shoot"])
  screen.expect_in_view([".prompt"])
}

test "the longest order fits beside the street in the smallest wide window" {
  screen = open_in(640, 360, "/?puzzle=12")
  expect screen.tab.count(css(".goal li")) == 7
  screen.expect_in_view([".board", ".goal li", "#shoot"])
}

test "a win on a sideways phone shows the street, the headline and Next puzzle" {
  screen = open_in(844, 390, "/?puzzle=4")
  shoot(screen.tab, -21.0, 65)
  expect verdict(screen.tab)[0] == "Green with envy!"
  expect screen.tab.texts(css(".verdict .primary")) == ["Next puzzle"]
  screen.expect_in_view([".board", ".verdict h3", ".verdict .primary"])
}

// The smallest, the squarest and the flattest, and some on each side of where the layout changes.
const wide_windows: List<(Int, Int)> = [
  (640, 360), (640, 504), (640, 505), (640, 639), (844, 390), (900, 700), (921, 920), (932, 430),
  (992, 991), (993, 505), (993, 691), (993, 692), (993, 992), (1280, 504), (1920, 360),
  (3840, 2160),
]

fn Screen.resize(edit self, width: Int, height: Int) {
  @tab.resize(width, height)
  (@width, @height) = (width, height)
}

fn Screen.expect_street_with(self, selectors: [Str]) {
  @expect_in_view([".board"] + selectors)
  expect @tab.bounding_box(css(".board")).height > F64(@height) / 2.0
  expect not @tab.overflows_horizontally(css("html, main, .shot"))
}

fn Screen.expect_opening(self) {
  @expect_street_with([".goal .portrait, .goal .who", ".shot button"])
}

fn Screen.expect_ending(self) { @expect_street_with([".verdict h3", ".verdict .primary"]) }

fn Screen.scroll_down(self) {
  @tab.scroll_by(css(".board"), 0.0, 2000.0)
  @expect_in_view([".board"])
  expect @tab.bounding_box(css(".caption")).y < 0.0
}

test "in any wide window, a puzzle opens with the street, the order and Shoot in view" {
  set_time_limit(180s)

  // These have the longest story, the longest order, and the longest with someone to be spared.
  address = each("/?puzzle=7", "/?puzzle=12", "/?street=144")
  var screen = open_in(640, 360, address, has_touch: each(false, true))
  for (width, height) in wide_windows {
    screen.resize(width, height)
    screen.expect_opening()
  }
}

test "in any wide window, a win or a loss is in view with the street" {
  set_time_limit(180s)
  (address, degrees, power, shots, headline) = each(
    ("/?puzzle=7", -3.5, 35, 1, "Green with envy!"),
    ("/?puzzle=12", 12.0, 100, 1, "Out of order"),
    ("/?puzzle=4", 0.0, 10, 1, "Poor Cleo"),
    ("/?puzzle=6", 0.0, 20, 1, "Peace on the street"),
    ("/?street=144", 180.0, 5, 3, "Out of shots"),
  )

  var screen = open_in(640, 360, address, has_touch: true)
  for _ in 0..shots { shoot(screen.tab, degrees, power) }
  expect verdict(screen.tab)[0] == headline
  for (width, height) in wide_windows {
    screen.resize(width, height)
    screen.expect_ending()
  }
}

test "a verdict or another puzzle comes into view, wherever the page was scrolled to" {
  set_time_limit(180s)
  (width, height) = each((640, 360), (1280, 400))
  screen = open_in(width, height, "/?puzzle=9")
  start_shot_as_shown(screen.tab)
  wait(1s)
  screen.scroll_down()
  wait(4s)
  screen.expect_ending()
  screen.scroll_down()
  screen.tab.press("enter")
  expect screen.tab.address() == "/?puzzle=10"
  screen.expect_opening()
  screen.scroll_down()
  screen.tab.back()
  wait(1s)
  screen.expect_opening()
  screen.scroll_down()
  screen.tab.reload()
  wait(1s)
  screen.expect_opening()
}

test "the same drag plays the same shot, whatever the size of the window" {
  set_time_limit(120s)
  (width, height) = each((320, 568), (640, 360), (900, 700), (1280, 800))
  tab = open_in(width, height, "/").tab
  tab.set_frame_rate(10)
  tab.point_at(css(".board"), 0.0, 300.0)
  tab.pointer_down()
  tab.point_at(css(".board"), 17.2, 364.3)
  expect aim_of(tab) == ["-15.0°", "30%"]
  tab.pointer_up()
  wait(4s)
  expect verdict(tab) == ["Green with envy!", "Solved in 1 shot. Par is 1."]
}

test "an upright phone has the story, the order, the street, Shoot and the diagram in one column" {
  (width, height) = each((320, 568), (390, 844), (768, 1024))
  tab = open_in(width, height, "/?puzzle=12", has_touch: true).tab
  expect not tab.overflows_horizontally(css("html, .shot"))
  parts = tab.bounding_boxes(css(".story, .goal, .board, .shot, .story-so-far"))
  expect parts.size == 5
  for index in 1..parts.size {
    expect parts[index - 1].y + parts[index - 1].height <= parts[index].y
  }
}

const upright_windows: List<(Int, Int)> = [(320, 568), (390, 844), (768, 1024)]

fn Screen.expect_upright_fit(edit self, selectors: Str) {
  for (width, height) in upright_windows {
    @resize(width, height)
    expect not @tab.overflows_horizontally(css("html, {selectors}"))
  }
}

test "the fullest shared puzzle opens and ends in view, in any window" {
  set_time_limit(180s)
  code = link.code_for(fullest([:ada], each("W", "Mow on, m ", "🌿"))) else ""
  var screen = open_in(640, 360, "/?shared={code}", has_touch: true)
  expect screen.tab.count(css(".goal li")) == 8
  for (width, height) in wide_windows {
    screen.resize(width, height)
    screen.expect_opening()
  }

  screen.expect_upright_fit("h2, .story, .goal")
  shoot(screen.tab, 0.0, 10)
  for (width, height) in wide_windows {
    screen.resize(width, height)
    screen.expect_ending()
  }
}

test "a trial opens in view in any window, however its entries are divided" {
  set_time_limit(180s)
  people: List<Person> = [:ada, :hank, :cleo, :elsa, :ben, :dev, :iris, :gus]
  (in_order, spared) = each((1, 7), (4, 4), (8, 0), (6, 1), (5, 1), (3, 2), (1, 3))
  var draft = fullest(people[..in_order], "W")
  for person in people[in_order + spared..] { draft.apply(:stop_sparing(person)) }
  var screen = open_in(640, 360, "/?try=1", saved: [json.encode(draft)], has_touch: true)
  expect screen.tab.count(css(".goal li")) == in_order + spared
  for (width, height) in wide_windows {
    screen.resize(width, height)
    screen.expect_opening()
    screen.expect_in_view([".back"])
  }

  screen.expect_upright_fit(".caption, .goal, .shot")
}

test "a trial's win shows the link, in any window" {
  set_time_limit(120s)
  draft = fullest([:ada], "W")
  var screen = open_in(640, 360, "/?try=1", saved: [json.encode(draft)], has_touch: true)
  shoot(screen.tab, 0.0, 10)
  for (width, height) in wide_windows {
    screen.resize(width, height)
    screen.expect_ending()
    (words, panel) =
      (screen.tab.bounding_box(css(".verdict")), screen.tab.bounding_box(css(".shot")))
    expect words.y + words.height < panel.y + panel.height
    expect screen.tab.bounding_box(css(".story")).height > 20.0
  }

  screen.expect_upright_fit(".shot")
}

// An upright phone may have scrolled the header away. Scrolling stops on a whole pixel.
fn Screen.expect_wholly_shown(self, selector: Str) {
  box = @tab.bounding_box(css(selector))
  expect 0.0 <= box.y and box.y + box.height < F64(@height) + 1.0
  expect not @tab.overflows_horizontally(css("html, main, .shot, {selector}"))
}

test "a tap makes what happened the goal, and brings its link into view" {
  set_time_limit(180s)

  // One shot leaves these open, won and lost.
  draft = fullest(each([:ada, :ben], [:ada], [:ben, :ada]), "W")
  var screen = open_in(640, 360, "/?try=1", saved: [json.encode(draft)], has_touch: true)
  shoot(screen.tab, 0.0, 10)
  for (width, height) in wide_windows + upright_windows {
    screen.resize(width, height)
    for target in ["Edit", "Make this the goal"] { screen.tab.focus(target) }
    screen.expect_wholly_shown(".adopt")
  }

  (width, height) = each((320, 568), (640, 360))
  screen.resize(width, height)
  screen.tab.tap("Make this the goal")
  expect caption(screen.tab) == "Workshop · Par 1"
  screen.expect_in_view([".caption", ".next-step button"])
}

test "the reason why a chain is refused comes into view, each time" {
  set_time_limit(120s)
  var screen = open_in(640, 360, "/?try=1", saved: [json.encode(the_rattle())], has_touch: true)
  (width, height) = each((320, 568), (640, 360))
  screen.resize(width, height)
  shoot(screen.tab, 0.0, 95)
  screen.tab.tap("Make this the goal")
  screen.expect_wholly_shown("[role=alert]#reason")
  screen.tab.scroll_by(css(".adopt"), 0.0, -2000.0)
  reason = screen.tab.bounding_box(css("#reason"))
  expect reason.y + reason.height > F64(height) + 1.0
  screen.tab.press("enter")
  screen.expect_wholly_shown("[role=alert]#reason")
}

test "the reason why an edit is refused comes into view" {
  set_time_limit(120s)
  draft = fullest([:ada], "W")
  screen = open_in(640, 360, "/?workshop=1", saved: [json.encode(draft)], has_touch: true)
  for button in ["Spare Ada", "Spare Grandma"] {
    screen.tab.scroll_by(css(".board"), 0.0, -2000.0)
    screen.tab.tap(button)
    screen.expect_wholly_shown("[role=alert]#reason")
  }
}

test "the fullest workshop fits any window, and its last field can be reached" {
  set_time_limit(180s)
  draft = fullest([:ada], "W")
  var screen = open_in(640, 360, "/?workshop=1", saved: [json.encode(draft)], has_touch: true)
  for (width, height) in wide_windows {
    screen.resize(width, height)
    screen.tab.focus("Try it")
    screen.expect_street_with([".next-step button"])
    screen.tab.focus("Story")
    screen.expect_street_with([])
    expect not screen.tab.overflows_horizontally(css(".tools, .tool, .neighbor"))
  }

  screen.expect_upright_fit(".next-step, .tools, .tool, .neighbor")
  screen.resize(320, 568)
  screen.tab.click("Puzzles")
  expect not screen.tab.overflows_horizontally(css("dialog, .mine a"))
  screen.tab.click(css(".mine button"))
  expect not screen.tab.overflows_horizontally(css("dialog.confirm"))
}

// The diagram, and each part that it scrolls in. In a short window, `.side` has no box.
fn Screen.scrolling_parts(self) -> List<BoundingBox> {
  @tab.bounding_boxes(css(if @height > 504 { "main, .side, .vine" } else { "main, .vine" }))
}

fn Screen.expect_room_for_rows(self) {
  rows = @tab.bounding_boxes(css(".vine li"))
  needed = F64(min(rows.size, 3)) * rows[0].height
  for part in @scrolling_parts() { expect part.height >= needed }
  expect not @tab.overflows_horizontally(css("html, main, .shot, .vine"))
}

// The browser scrolls when the focus moves, and stops on a whole pixel.
fn Screen.expect_row_in_reach(self, number: Int) {
  step = css(".vine li:nth-child({number}) .step")
  for target in ["Edit", step] { @tab.focus(target) }
  row = @tab.bounding_box(step)
  whole = BoundingBox { x: 0.0, y: 0.0, width: F64(@width), height: F64(@height) }
  for part in @scrolling_parts() + [whole] {
    expect part.y - 1.0 < row.y and row.y + row.height < part.y + part.height + 1.0
  }
}

test "a long story and a refusal leave room for the diagram on a tablet" {
  set_time_limit(120s)
  var draft =
    drafted([put(:ada, 0, 244), put(:grandma, 0, 180), put(:ben, 150, 0), :add_to_order(:ben)])
  draft.set_title("THE DAY THAT GUS BROUGHT THE MOWER HOME")
  draft.set_story(
    "GUS HAS BOUGHT A MOWER, AND THE WHOLE STREET IS WATCHING FROM BEHIND THE CURTAINS. ADA MUST "
      + "HEAR OF IT FIRST, AND THEN BEN, BUT CLEO HAS ONLY JUST PAID OFF HER OWN, SO PLEASE KEEP "
      + "HER OUT OF IT ALL."
  )

  var screen = open_in(640, 360, "/?try=1", saved: [json.encode(draft)], has_touch: true)
  screen.resize(1024, each(768, 1366))
  shoot(screen.tab, 0.0, 100)
  screen.tab.tap("Make this the goal")
  screen.expect_wholly_shown("[role=alert]#reason")
  expect screen.tab.count(css(".vine li")) == 18
  screen.expect_room_for_rows()
  for number in 1..=18 { screen.expect_row_in_reach(number) }
}

test "the diagram has room for three rows in any window, whatever is above it" {
  set_time_limit(240s)

  // Ada turns eight times at 85%, and nine at 95%. So these are left open, won and lost, and only
  // the win's chain would fit in a goal.
  (order, power, word) = each(
    (List.filled(1, Person.ben), 95, "Ǆ".repeat(11) + " "),
    (List.filled(8, Person.ada), 85, "W"),
    (List.filled(4, Person.ben), 95, "WWWWWWWWWWWWWWWWWWW "),
  )

  var draft = fullest(order, word)
  for change in [put(:ada, 0, 244), put(:grandma, 0, 180)] { draft.apply(change) }
  var screen = open_in(640, 360, "/?try=1", saved: [json.encode(draft)], has_touch: true)
  screen.expect_diagram_in_any_window()
  shoot(screen.tab, 0.0, power)
  if power == 95 { screen.tab.tap("Make this the goal") }
  expect screen.tab.count(css(if power == 95 { "#reason" } else { ".sharing" })) == 1
  screen.expect_diagram_in_any_window()
}

fn Screen.expect_diagram_in_any_window(edit self) {
  for (width, height) in wide_windows + upright_windows + [(921, 922), (1024, 1366)] {
    @resize(width, height)
    @expect_room_for_rows()
    for number in [1, @tab.count(css(".vine li"))] { @expect_row_in_reach(number) }
  }
}

test "a verdict comes into view on a tablet that was scrolled to the diagram" {
  set_time_limit(120s)
  draft = fullest([:ada], "W")
  var screen = open_in(640, 360, "/?try=1", saved: [json.encode(draft)], has_touch: true)
  screen.resize(1024, 700)
  start_shot(screen.tab, 0.0, 10)
  screen.tab.scroll_by(css(".shots-left"), 0.0, 2000.0)
  top = screen.tab.bounding_box(css(".side")).y
  expect screen.tab.bounding_box(css(".shot")).y < top
  wait(4s)
  expect screen.tab.bounding_box(css(".shot")).y == top
  screen.expect_ending()
}
