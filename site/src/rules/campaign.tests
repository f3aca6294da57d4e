import ./attempt { played }
import ./outlines { fingerprint, outline }

test "each puzzle's solution wins at par, with room for an unsteady hand on the last shot" {
  puzzle = puzzles[each(0..puzzles.size)]
  var aims = puzzle.solution
  last = aims.pop() else panic("{puzzle.title} has no solution")
  aims.push(Aim(last.degrees + each(-0.5, 0.0, 0.5), last.power + each(-1, 0, 1)))
  attempt = played(puzzle, aims)
  expect attempt.stars() == 3 and attempt.shots.size == puzzle.par()
}

test "each puzzle is laid out properly" {
  puzzle = puzzles[each(0..puzzles.size)]
  expect puzzles.count(other => other.title == puzzle.title) == 1
  expect (puzzle.goal.order + puzzle.goal.spared).all(person => puzzle.has(person))
  for i, puck in puzzle.pucks {
    expect puck.person == :gus or puck.position.length() < 273.0
    for other in puzzle.pucks[..i] {
      expect other.person != puck.person and (puck.position - other.position).length() > 54.0
    }
  }
}

// Addresses and saved stars go by number, so a new puzzle has to go at the end.
test "each number has the puzzle that it always had" {
  expect puzzles.map(puzzle => (puzzle.title, puzzle.par())) == [
    ("The New Mower", 1),
    ("Word Gets Around", 1),
    ("The Long Way Round", 1),
    ("Not a Word to Cleo", 1),
    ("Hank Isn’t Impressed", 1),
    ("Tea with Grandma", 1),
    ("Dead Heat", 1),
    ("Second Thoughts", 1),
    ("Keeping Up", 1),
    ("Buyer’s Remorse", 2),
    ("The Skeptics", 2),
    ("Block Party", 2),
  ]

  // This covers where everyone stands, and what's asked for.
  expect fingerprint(puzzles[..12].map(outline))
    == "4e8f087099a9edb1e37b3ed944f802afb35dad816168c0e0110b3ba692322b37"
}
