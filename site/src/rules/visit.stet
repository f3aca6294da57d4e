// What an address leads to.
import ./draft { Draft }
import ./progress { Choice }
import ./puzzle { Puzzle }

pub type Visit =
  | numbered(Choice)
  | shared(Draft)
  | damaged_link
  | workshop(id: Text)
  | trial(id: Text, puzzle: Puzzle)

pub fn Visit.is_played(self) -> Bool { self is :numbered(_) | :shared(_) | :trial(_, _) }

// Which of the player's own puzzles this is, if any.
pub fn Visit.own_id(self) -> Text? {
  if self is :workshop(id) | :trial(id, _) { id } else { none }
}

// Where there's nothing to play, this is an empty street, whose attempt is over before it starts.
pub fn Visit.puzzle(self) -> Puzzle {
  match self {
    :numbered(choice) => choice.puzzle()
    :shared(draft) => draft.puzzle()
    :trial(_, puzzle) => puzzle
    :damaged_link | :workshop(_) => Draft().puzzle()
  }
}
