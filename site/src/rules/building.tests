// Puzzles that the tests share.
import codec

import ./aim { Aim }
import ./draft { Draft }
import ./layout { Edit, Layout, Place }
import ./people { Person }

pub fn put(person: Person, x: i16, y: i16) -> Edit { :put(person, Place { x, y }) }

pub fn drafted(edits: [Edit]) -> Draft {
  var draft = Draft()
  for change in edits {
    draft.apply(change) catch e { panic("an edit was refused: {e}") }
  }

  draft
}

pub fn built(edits: [Edit]) -> Layout { drafted(edits).layout }

// The line's places, with any goal.
pub fn line_with(goal: [Edit]) -> Draft {
  drafted([put(:ada, 0, 100), put(:ben, 0, -100), put(:cleo, 150, 0)] + goal)
}

pub fn the_line() -> Draft {
  line_with([:add_to_order(:ada), :add_to_order(:ben), :spare(:cleo)])
}

// Each of these wins the line.
pub const two_shots: List<Aim> = [Aim(0.0, 10), Aim(0.0, 15)]
pub const one_shot: List<Aim> = [Aim(0.0, 30)]

// Ada rattles between Gus and Grandma. At 0°, she turns seven times at 80%, eight at 85% and nine
// at 95%.
pub fn the_rattle() -> Draft {
  drafted([put(:ada, 0, 244), put(:grandma, 0, 180), :add_to_order(:ada)])
}

pub fn won(take draft: Draft, aims: [Aim]) -> Draft {
  draft.record_win(aims)
  draft
}

// What the link to the line holds, once it's been won in two shots.
pub const line_as_sent: Text = `{"title":"","story":"","layout":{"places":[`
  + `["ada",{"x":0,"y":100}],["ben",{"x":0,"y":-100}],["cleo",{"x":150,"y":0}]],`
  + `"order":["ada","ben"],"spared":["cleo"]},`
  + `"shots":[{"half_degrees":0,"power":10},{"half_degrees":0,"power":15}]}`

// That link's code, with one part written over by hand.
pub fn forged(part: Str, replacement: Str) -> Text {
  if not line_as_sent.contains(part) { panic("the link has no such part") }
  codec.base64_url(line_as_sent.replace(part, replacement))
}

// Everyone is on the street, the goal has eight entries, and the words are as long as they can be.
// If the order is Ada alone, 0° at 10% wins.
pub fn fullest(order: [Person], word: Str) -> Draft {
  var draft = drafted([
    put(:ada, 0, 100), put(:ben, -200, -120), put(:cleo, -200, -40), put(:grandma, -200, 40),
    put(:dev, -200, 120), put(:elsa, 200, -120), put(:hank, 200, -40), put(:iris, 200, 40),
  ])

  for person in order {
    draft.apply(:add_to_order(person)) catch e { panic("{e}") }
  }

  for person in Person.all {
    draft.apply(:spare(person)) catch _ { continue }
  }

  draft.set_title(word.repeat(40 / word.char_count())) catch e { panic("{e}") }
  draft.set_story(word.repeat(200 / word.char_count())) catch e { panic("{e}") }
  won(draft, [Aim(0.0, 10)])
}
