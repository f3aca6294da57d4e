// The screens that an address can lead to. addresses.stet chooses one, and `Page` draws it.
import ./draft { Draft }
import ./progress { Choice }
import ./puzzle { Puzzle }

// An `id` names one of the player's own puzzles. Its workshop and its trial both wait as `loading`
// until those puzzles have been read, or as `unread` if the browser refused.
pub type Visit =
  | numbered(Choice)
  | shared(Draft)
  | trial(id: Text, puzzle: Puzzle)
  | workshop(id: Text)
  | loading(id: Text)
  | unread(id: Text)
  | damaged_puzzle(id: Text)
  | damaged_link

pub fn Visit.is_played(self) -> Bool { self is :numbered(_) | :shared(_) | :trial(_, _) }

// Which of the player's own puzzles this is, if any.
pub fn Visit.own_id(self) -> Text? {
  match self {
    :trial(id, _) | :workshop(id) | :loading(id) | :unread(id) | :damaged_puzzle(id) => id
    :numbered(_) | :shared(_) | :damaged_link => none
  }
}

// Where there's nothing to play, this is an empty street, whose attempt is over before it starts.
pub fn Visit.puzzle(self) -> Puzzle {
  match self {
    :numbered(choice) => choice.puzzle()
    :shared(draft) => draft.puzzle()
    :trial(_, puzzle) => puzzle
    else => Draft().puzzle()
  }
}
