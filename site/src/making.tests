// Steps and questions that the workshop's tests share.
import test_tabs { BrowserTab, css, open_tab }

import ./playing { shoot }
import ./rules/people { Person }

pub fn start_puzzle(tab: BrowserTab) {
  tab.click("Puzzles")
  tab.click("Make a puzzle")
}

pub fn open_workshop() -> BrowserTab {
  tab = open_tab("/")
  start_puzzle(tab)
  tab
}

pub fn type_place(tab: BrowserTab, person: Person, across: Str, down: Str) {
  tab.click(css("#choose-{person.name}"))
  tab.type("Across", across)
  tab.type("Down", down)
  tab.press("enter")
}

pub fn on_street(tab: BrowserTab) -> List<Text> { tab.texts(css(".board .name")) }

// Why the latest edit was refused, or "" if it wasn't.
pub fn refusal(tab: BrowserTab) -> Text { tab.texts(css("main [role=alert]")).join("") }

pub fn add_to_order(tab: BrowserTab, people: [Person]) {
  for person in people { tab.click("Add {person.title} to the order") }
}

pub fn order(tab: BrowserTab) -> List<Text> { tab.texts(css(".order b")) }
pub fn spared(tab: BrowserTab) -> List<Text> { tab.texts(css(".choices [aria-pressed=true]")) }

pub fn build_the_line(tab: BrowserTab) {
  type_place(tab, :ada, "0", "100")
  type_place(tab, :ben, "0", "-100")
  type_place(tab, :cleo, "150", "0")
  add_to_order(tab, [:ada, :ben])
  tab.click("Spare Cleo")
}

pub fn caption(tab: BrowserTab) -> Text { tab.texts(css(".caption")).join("") }

// The link that's on offer, from its first slash on.
pub fn link(tab: BrowserTab) -> Text? {
  if tab.count(css(".sharing input")) == 0 { return none }
  whole = tab.value("Link to your puzzle")
  whole.strip_prefix("https://page.test") else panic("{whole} leads to another site")
}

// Takes each of these shots straight up the street.
pub fn shoot_up(tab: BrowserTab, powers: [Int]) {
  for power in powers { shoot(tab, 0.0, power) }
}

// What the picker lists, each with its par.
pub fn my_puzzles(tab: BrowserTab) -> List<Text> {
  tab.click("Puzzles")
  (titles, standings) = (tab.texts(css(".mine b")), tab.texts(css(".mine small")))
  tab.click("Close")
  List.filled_by(titles.size, index => "{titles[index]}: {standings[index]}")
}
