// The player's saved stars, and the addresses of the puzzles.
import router
import storage

import ./rules/progress { Choice, LevelNumber, Progress, StarCount }
import ./rules/streets { StreetNumber }

live saved = storage.slot("green-with-envy", Progress(), from_text: progress.from_saved)
pub live is_newcomer = @saved.value == Progress()

pub fn best_stars(choice: Choice) -> Int { @saved.value.stars(choice) }

pub fn save_stars(choice: Choice, stars: StarCount) {
  @saved.change(it => it.record(choice, stars))
}

pub fn address_of(choice: Choice) -> Href {
  match choice {
    :level(number) => "?puzzle={number}"
    :street(number) => "?street={number}"
  }
}

// An address that names no puzzle gets the first that's unsolved.
pub fn choice_in_address() -> Choice { named_in_address() else @saved.value.first_unsolved() }

pub fn named_in_address() -> Choice? {
  if LevelNumber.of(number_in_address("puzzle") else 0) is some(number) { return :level(number) }
  if StreetNumber.of(number_in_address("street") else 0) is some(number) { return :street(number) }
  none
}

fn number_in_address(name: Str) -> Int? { (try router.query(name)).to_int() }
