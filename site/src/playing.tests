// Steps and questions that the page tests share.
import test_tabs { BrowserTab, css, wait }

// These two take a shot, with the sliders or the light bulb, and wait for the pucks to stop.
pub fn shoot(tab: BrowserTab, degrees: F64, power: Int) {
  start_shot(tab, degrees, power)
  finish_shot(tab)
}

pub fn shoot_as_shown(tab: BrowserTab) {
  start_shot_as_shown(tab)
  finish_shot(tab)
}

// These two leave the pucks moving. A low frame rate saves time, and makes no difference to a shot.
pub fn start_shot(tab: BrowserTab, degrees: F64, power: Int) {
  tab.set_frame_rate(10)
  tab.type("Direction", "{degrees}")
  tab.type("Power", "{power}")
  tab.click("Shoot")
}

pub fn start_shot_as_shown(tab: BrowserTab) {
  tab.set_frame_rate(10)
  tab.click("Show me how")
  tab.click("Shoot")
}

fn finish_shot(tab: BrowserTab) {
  wait(4s)
  tab.set_frame_rate(60)
}

pub fn title(tab: BrowserTab) -> Text { tab.texts(css(".brief h2")).join("") }
pub fn aim_of(tab: BrowserTab) -> List<Text> { tab.texts(css(".figure")) }

pub fn place_of(tab: BrowserTab, name: Str) -> Text {
  tab.attribute(css(".puck-{name}"), "transform") else panic("{name} isn't drawn")
}

// Everyone whose puck is drawn green, in order of house number.
pub fn greens(tab: BrowserTab) -> List<Text> {
  names: List<Text> = ["gus", "ada", "ben", "cleo", "grandma", "dev", "elsa", "hank", "iris"]
  names.filter(name => tab.count(css(".puck-{name} .mood-green")) == 1)
}

pub fn verdict(tab: BrowserTab) -> List<Text> { tab.texts(css(".verdict h3, .verdict p")) }

// The best stars that are shown for the puzzle that's open.
pub fn best(tab: BrowserTab) -> Text? {
  if tab.count(css(".caption .stars")) == 0 { return none }
  tab.attribute(css(".caption .stars"), "aria-label")
}

// The words beside the diagram, apart from its first row.
pub fn steps(tab: BrowserTab) -> List<Text> {
  (headlines, details) = (tab.texts(css(".vine li b")), tab.texts(css(".vine li small")))
  List.filled_by(headlines.size - 1, row => "{headlines[row + 1]}: {details[row + 1]}")
}
