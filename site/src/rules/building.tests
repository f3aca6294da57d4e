// Puzzles that the tests share.
import codec

import ./aim { Aim }
import ./draft { Draft }
import ./layout { Edit, Layout, Place }
import ./people { Person }

pub fn put(person: Person, x: i16, y: i16) -> Edit { :put(person, Place { x, y }) }

pub fn drafted(edits: [Edit]) -> Draft {
  var draft = Draft()
  for change in edits {
    draft.apply(change) catch e { panic("an edit was refused: {e}") }
  }

  draft
}

pub fn built(edits: [Edit]) -> Layout { drafted(edits).layout }

pub fn the_line() -> Draft {
  drafted([
    put(:ada, 0, 100), put(:ben, 0, -100), put(:cleo, 150, 0), :add_to_order(:ada),
    :add_to_order(:ben), :spare(:cleo),
  ])
}

// Each of these wins the line.
pub const two_shots: List<Aim> = [Aim(0.0, 10), Aim(0.0, 15)]
pub const one_shot: List<Aim> = [Aim(0.0, 30)]

pub fn won(take draft: Draft, aims: [Aim]) -> Draft {
  draft.record_win(aims)
  draft
}

// What the link to the line holds, once it's been won in two shots.
pub const line_as_sent: Text = `{"title":"","story":"","layout":{"places":[`
  + `["ada",{"x":0,"y":100}],["ben",{"x":0,"y":-100}],["cleo",{"x":150,"y":0}]],`
  + `"order":["ada","ben"],"spared":["cleo"]},`
  + `"shots":[{"half_degrees":0,"power":10},{"half_degrees":0,"power":15}]}`

// That link's code, with one part written over by hand.
pub fn forged(part: Str, replacement: Str) -> Text {
  if not line_as_sent.contains(part) { panic("the link has no such part") }
  codec.base64_url(line_as_sent.replace(part, replacement))
}
