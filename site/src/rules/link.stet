// The text that a link carries: a won puzzle as JSON, in base64. Links that have been sent have to
// go on opening, so this form can't change.
import codec
import json

import ./attempt { played }
import ./draft { Draft }
import ./people { Person }

// A puzzle has no link until it's won.
pub fn code_for(draft: Draft) -> Text? {
  claim (result is none) == (draft.par() is none)
  claim if result is some(code) { open(code) == draft }

  if draft.par() is none { return none }
  text = json.encode(draft)
  proof same_puzzle(json.try_decode<Draft>(text) else draft, draft)
  codec.base64_with(text, codec.base64_url_safe)
}

// A Map that's read back is equal to the one that was written, but isn't identical.
proof fn same_puzzle(one: Draft, other: Draft) {
  require one == other
  claim identical(one.puzzle(), other.puzzle())

  map_same(
    Person.all,
    person => one.layout.puck_for(person),
    person => other.layout.puck_for(person),
  )
  filter_same(
    Person.all,
    person => one.layout.spared.has(person),
    person => other.layout.spared.has(person),
  )
}

// This is none if the link is damaged. One that's cut short has lost its closing brace.
pub fn open(code: Str) -> Draft? {
  // Whatever opens can be won at its par, with the shots that the light bulb gives.
  claim if result is some(draft) {
    puzzle = draft.puzzle()
    attempt = played(puzzle, puzzle.solution)
    puzzle.par() is some(par)
      and 1 <= par <= 4
      and attempt.shots.size == par
      and attempt.stars() == 3
  }

  bytes = try codec.from_base64_exact(code, codec.base64_url_safe)
  draft = try json.try_decode<Draft>(try bytes.utf8())
  if draft.par() is none { none } else { draft }
}
