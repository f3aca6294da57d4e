// The page's addresses, and which screen each one gets.
import browser
import router

import ./rules/draft { Draft }
import ./rules/link
import ./rules/progress { Choice, LevelNumber }
import ./rules/streets { StreetNumber }
import ./rules/visit { Visit }
import ./shelf
import ./stars

pub fn of_puzzle(choice: Choice) -> Href {
  match choice {
    :level(number) => "?puzzle={number}"
    :street(number) => "?street={number}"
  }
}

pub fn of_workshop(id: Str) -> Href { "?workshop={id}" }
pub fn of_trial(id: Str) -> Href { "?try={id}" }

// Where "Next puzzle" leads.
pub fn after(visit: Visit) -> Href {
  of_puzzle(if visit is :numbered(choice) { choice.next() } else { stars.first_unsolved })
}

// The whole address to send to a friend. This is none until the puzzle is won.
pub fn link_to(draft: Draft) -> Text? {
  code = try link.code_for(draft)
  "{window.origin}{router.url.cut('?').0}?shared={code}"
}

// An address that names no puzzle gets the first that's unsolved.
pub fn visit_in_address() -> Visit { named_in_address() else :numbered(stars.first_unsolved) }

pub fn named_in_address() -> Visit? {
  if numbered_in_address() is some(choice) { return :numbered(choice) }
  if router.query("workshop") is some(id) { return :workshop(id) }
  if router.query("try") is some(id) {
    if not shelf.is_read() { return :workshop(id) }
    puzzle = shelf.draft_of(id).trial() else return :workshop(id)
    return :trial(id, puzzle)
  }

  code = try router.query("shared")
  if link.open(code) is some(draft) { :shared(draft) } else { :damaged_link }
}

fn numbered_in_address() -> Choice? {
  if LevelNumber.of(number_in_address("puzzle") else 0) is some(number) { return :level(number) }
  if StreetNumber.of(number_in_address("street") else 0) is some(number) { return :street(number) }
  none
}

fn number_in_address(name: Str) -> Int? { (try router.query(name)).to_int() }
