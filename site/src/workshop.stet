// The state of the workshop. The puzzle itself is on the shelf, and each edit is made there.
import ./game
import ./rules/draft { Draft }
import ./rules/layout { Edit, Refusal }
import ./rules/people { Person }
import ./rules/vector { Vector }
import ./rules/wording
import ./shelf

// A refusal is shown beside the part of the workshop that asked for the edit.
pub type Part = street | people | goal | words
pub data Notice { part: Part, reason: Text }

pub live id: Text? = if game.visit is :workshop(open) { open } else { none }
pub live draft = if @id is some(id) { shelf.draft_of(id) } else { Draft() }
pub live par = @draft.par()
pub var chosen = Person.ada
pub var notice: Notice? = none

// A trial or another puzzle starts afresh, but a read that's refused for a while doesn't.
task start_afresh {
  restart on game.visit.own_id(), game.visit.is_played()

  choose(:ada)
}

pub fn choose(person: Person) {
  @chosen = person
  @notice = none
}

pub fn apply(part: Part, change: Edit) { revise(part, draft => draft.apply(change)) }

pub fn put_chosen(across: Str, down: Str) {
  person = @chosen
  revise(:people, draft => draft.apply(:put(person, layout.read_place(across, down))))
}

pub fn put_near(person: Person, spot: Vector) {
  revise(:street, draft => draft.apply(:put(person, layout.place_near(spot))))
}

pub fn set_title(title: Str) { revise(:words, draft => draft.set_title(title)) }
pub fn set_story(story: Str) { revise(:words, draft => draft.set_story(story)) }

fn revise(part: Part, make_change: fn(edit Draft) fails Refusal) {
  open = @id else return
  @notice = none
  shelf.change(open, make_change) catch refusal {
    @notice = Notice { part, reason: wording.reason_for(refusal) }
  }
}
