// The page's addresses, and which screen each one gets.
import browser
import router

import ./rules/draft { Draft }
import ./rules/link
import ./rules/progress { Choice, LevelNumber }
import ./rules/streets { StreetNumber }
import ./rules/visit { Visit }
import ./shelf
import ./stars

pub fn of_puzzle(choice: Choice) -> Href {
  match choice {
    :level(number) => "?puzzle={number}"
    :street(number) => "?street={number}"
  }
}

pub fn of_workshop(id: Str) -> Href { "?workshop={id}" }
pub fn of_trial(id: Str) -> Href { "?try={id}" }

// Where "Next puzzle" leads.
pub fn after(visit: Visit) -> Href {
  of_puzzle(if visit is :numbered(choice) { choice.next() } else { stars.first_unsolved })
}

// The whole address to send to a friend. This is none until the puzzle is won.
pub fn link_to(draft: Draft) -> Text? {
  code = try link.code_for(draft)
  "{window.origin}{router.url.cut('?').0}?shared={code}"
}

// `redirect` takes the place of an address that would lead somewhere else later on, so that a
// reload or Back comes to the same screen.
pub data Route { visit: Visit, redirect: Href? = none }

// Where the present address leads.
pub live route = find_route()

// Of the things that an address names, the first of these counts.
fn find_route() -> Route {
  if numbered_in_address() is some(choice) { return Route { visit: :numbered(choice) } }
  if own_route(router.query("workshop"), router.query("try")) is some(own) { return own }
  if router.query("shared") is some(code) {
    draft = link.open(code) else return Route { visit: :damaged_link }
    return Route { visit: :shared(draft) }
  }

  // It names no puzzle, and so gets the first unsolved one, which changes with each win.
  Route { visit: :numbered(stars.first_unsolved), redirect: of_puzzle(stars.first_unsolved) }
}

// This is none unless the address names one of the player's own puzzles.
fn own_route(to_edit: Text?, to_try: Text?) -> Route? {
  id = to_edit else try to_try
  match shelf.status {
    :loading => Route { visit: :loading(id) }
    :refused => Route { visit: :unread(id) }
    :read if to_edit is none and shelf.draft_of(id).trial() is some(puzzle) => Route {
      visit: :trial(id, puzzle),
    }

    // A puzzle that can't be tried opens in the workshop, and has to stay there once it can be.
    :read => Route {
      visit: if shelf.damaged.has(id) { :damaged_puzzle(id) } else { :workshop(id) },
      redirect: if to_try is none { none } else { of_workshop(id) },
    }
  }
}

fn numbered_in_address() -> Choice? {
  if LevelNumber.of(number_in_address("puzzle") else 0) is some(number) { return :level(number) }
  if StreetNumber.of(number_in_address("street") else 0) is some(number) { return :street(number) }
  none
}

fn number_in_address(name: Str) -> Int? { (try router.query(name)).to_int() }
