// The player's saved stars, and the addresses of the puzzles.
import browser
import router
import storage

import ./rules/challenge { challenge_of }
import ./rules/draft { Draft }
import ./rules/link
import ./rules/progress { Choice, LevelNumber, Progress, StarCount }
import ./rules/streets { StreetNumber }
import ./rules/visit { Visit }
import ./shelf

live saved = storage.slot("green-with-envy", Progress(), from_text: progress.from_saved)
pub live is_newcomer = @saved.value == Progress()
pub live first_unsolved = @saved.value.first_unsolved()

pub fn best_stars(visit: Visit) -> Int {
  match visit {
    :numbered(choice) => @saved.value.stars(choice)
    :shared(draft) => @saved.value.shared_stars(challenge_of(draft))
    else => 0
  }
}

pub fn save_stars(visit: Visit, stars: StarCount) {
  match visit {
    :numbered(choice) => @saved.change(it => it.record(choice, stars))
    :shared(draft) => @saved.change(it => it.record_shared(challenge_of(draft), stars))
    else => {}
  }
}

pub fn next_after(visit: Visit) -> Choice {
  if visit is :numbered(choice) { choice.next() } else { @first_unsolved }
}

pub fn address_of(choice: Choice) -> Href {
  match choice {
    :level(number) => "?puzzle={number}"
    :street(number) => "?street={number}"
  }
}

pub fn workshop_address(id: Str) -> Href { "?workshop={id}" }
pub fn trial_address(id: Str) -> Href { "?try={id}" }

// The whole address to send to a friend. This is none until the puzzle is won.
pub fn link_to(draft: Draft) -> Text? {
  code = try link.code_for(draft)
  "{window.origin}{router.url.cut('?').0}?shared={code}"
}

// An address that names no puzzle gets the first that's unsolved.
pub fn visit_in_address() -> Visit { named_in_address() else :numbered(@first_unsolved) }

pub fn named_in_address() -> Visit? {
  if numbered_in_address() is some(choice) { return :numbered(choice) }
  if router.query("workshop") is some(id) { return :workshop(id) }
  if router.query("try") is some(id) {
    if not shelf.is_read() { return :workshop(id) }
    puzzle = shelf.draft_of(id).trial() else return :workshop(id)
    return :trial(id, puzzle)
  }

  code = try router.query("shared")
  if link.open(code) is some(draft) { :shared(draft) } else { :damaged_link }
}

fn numbered_in_address() -> Choice? {
  if LevelNumber.of(number_in_address("puzzle") else 0) is some(number) { return :level(number) }
  if StreetNumber.of(number_in_address("street") else 0) is some(number) { return :street(number) }
  none
}

fn number_in_address(name: Str) -> Int? { (try router.query(name)).to_int() }
