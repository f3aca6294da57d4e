// Helpers for the tests that pin each address to its puzzle.
import codec
import sha256

import ./puzzle { Puzzle }

// All that makes a puzzle the one that was shared. The hint's aim and the story are free to change.
pub fn outline(puzzle: Puzzle) -> Text {
  names = puzzle.goal.order.map(person => person.name).join(" ")
  spared = puzzle.goal.spared.map(person => person.name).join(" ")
  places = puzzle.pucks.map(puck => "{puck.person.name} {puck.position.x} {puck.position.y}")
  par = puzzle.par() else panic("{puzzle.title} has no par")
  "{puzzle.title}, par {par}: turn [{names}], spare [{spared}], among {places.join(", ")}"
}

pub fn fingerprint(outlines: [Text]) -> Text { codec.hex(sha256.sha256(outlines.join("\n"))) }
