// Puzzles that the tests share.
import ./aim { Aim }
import ./draft { Draft }
import ./layout { Edit, Layout, Place }
import ./people { Person }

pub fn put(person: Person, x: i16, y: i16) -> Edit { :put(person, Place { x, y }) }

pub fn drafted(edits: [Edit]) -> Draft {
  var draft = Draft()
  for change in edits { draft.apply(change) catch e { panic("an edit was refused: {e}") } }
  draft
}

pub fn built(edits: [Edit]) -> Layout { drafted(edits).layout }

pub fn the_line() -> Draft {
  drafted([
    put(:ada, 0, 100), put(:ben, 0, -100), put(:cleo, 150, 0), :add_to_order(:ada),
    :add_to_order(:ben), :spare(:cleo),
  ])
}

// Each of these wins the line.
pub const two_shots: List<Aim> = [Aim(0.0, 10), Aim(0.0, 15)]
pub const one_shot: List<Aim> = [Aim(0.0, 30)]

pub fn won(take draft: Draft, aims: [Aim]) -> Draft {
  draft.record_win(aims)
  draft
}
