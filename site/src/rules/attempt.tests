import ./campaign
import ./judge { Goal }
import ./puzzle { gus_at_the_mouth, stand }

// Gus, Ada and Ben stand in a line, 200 apart, and Grandma is off to Gus's right.
fn line_up(goal: Goal) -> Puzzle {
  Puzzle {
    title: "",
    story: "",
    pucks: [
      stand(:gus, 0.0, 200.0), stand(:ada, 0.0, 0.0), stand(:ben, 0.0, -200.0),
      stand(:grandma, 150.0, 200.0),
    ],
    goal,
    solution: [Aim(0.0, 20)],
  }
}

const in_line = line_up(Goal { order: [:ada, :ben] })
const dither = Aim(-90.0, 5)

test "a shot that turns everyone in order wins three stars" {
  attempt = played(in_line, [Aim(0.0, 20)])
  expect attempt.outcome() == :solved and attempt.stars() == 3

  // Of the 320 that the shot travels, Gus covers 146 and then Ada covers 146.
  expect attempt.history.changes.map(change => (change.who, change.by, change.time / 1000))
    == [(:ada, :gus, 456), (:ben, :ada, 912)]
}

test "colors and places carry over to the next shot, which costs a star" {
  var attempt = played(in_line, [Aim(0.0, 10)])
  expect attempt.outcome() == :open and attempt.stars() == 0
  attempt.shoot(Aim(0.0, 20))
  expect attempt.outcome() == :solved and attempt.stars() == 2
  expect attempt.changes_before(ticks_per_slide).map(change => change.who) == [:ada]
}

test "a change is on show from the tick after its collision" {
  // Gus covers 146 of 320, which takes 456,250 ticks.
  attempt = played(in_line, [Aim(0.0, 20)])
  expect attempt.changes_before(456_250).is_empty()
  expect attempt.changes_before(456_251).map(change => change.who) == [:ada]
}

test "a trial has four shots, and a win earns no stars" {
  trial = Puzzle { ..in_line, solution: [] }
  wasted: List<Aim> = [Aim(0.0, 5), Aim(180.0, 5), Aim(180.0, 5)]
  expect played(trial, wasted).outcome() == :open
  expect played(trial, wasted + [Aim(0.0, 5)]).outcome() == :out_of_shots
  for won in [played(trial, [Aim(0.0, 20)]), played(trial, wasted + [Aim(0.0, 30)])] {
    expect won.outcome() == :solved and won.stars() == 0
  }
}

test "a win with the last spare shot gets one star" {
  attempt = played(in_line, [Aim(0.0, 5), Aim(180.0, 5), Aim(0.0, 20)])
  expect attempt.outcome() == :solved and attempt.stars() == 1
}

test "a late bump spoils a shot that had filled the order" {
  attempt = played(line_up(Goal { order: [:ada], spared: [:ben] }), [Aim(0.0, 20)])
  expect attempt.outcome() is :spoiled(slip) and slip.who == :ben
  expect attempt.stars() == 0
}

test "the wrong order spoils the attempt, and no more shots are taken" {
  attempt = played(line_up(Goal { order: [:ben, :ada] }), [Aim(0.0, 20), dither])
  expect attempt.outcome() is :spoiled(slip) and slip.who == :ada
  expect attempt.shots.size == 1
}

test "the attempt is over when nobody is left green" {
  expect played(in_line, [Aim(90.0, 10)]).outcome() == :everyone_cured
}

test "there are two shots to spare" {
  expect played(in_line, [dither, dither]).outcome() == :open
  attempt = played(in_line, [dither, dither, dither, dither])
  expect attempt.outcome() == :out_of_shots and attempt.shots.size == 3
}

test "taking a shot back leaves no trace of it" {
  expect played(in_line, [Aim(0.0, 10), Aim(0.0, 20)]).taken_back()
    == played(in_line, [Aim(0.0, 10)])
  expect Attempt(in_line).taken_back() == Attempt(in_line)
}

test "any shot starts where the last one ended, and can be taken back" (
  shots: List<(u16, u8)>,
  pick: u8,
) {
  var attempt = Attempt(campaign.puzzles[Int(pick) % campaign.puzzles.size])
  for (degrees, power) in shots {
    if attempt.outcome() != :open { break }
    before = copy attempt
    attempt.shoot(Aim(F64(degrees), power))
    expect attempt.taken_back() == before
    expect attempt.pucks_at(before.end_time()).map(puck => puck.position)
      == before.pucks_at(before.end_time()).map(puck => puck.position)
  }
}

test "the pucks that are shown at a change's time are touching" {
  puzzle = campaign.puzzles[each(0..campaign.puzzles.size)]
  attempt = played(puzzle, puzzle.solution)
  for change in attempt.history.changes {
    pucks = attempt.pucks_at(change.time)
    gap = physics.puck_of(pucks, change.who).position - physics.puck_of(pucks, change.by).position
    expect gap.length().is_near(54.0, 0.01)
  }
}

test "Gus can be shot while he's cured, and catches it back" {
  // He turns Ada and stops at y = 54, and then bounces off Grandma, who is down and to the right.
  puzzle = line_up(Goal { order: [:gus] })
  var attempt = played(puzzle, [Aim(0.0, 10), Aim(134.0, 10)])
  expect mood_after(attempt.history.changes, :gus) == :content and attempt.outcome() == :open
  attempt.shoot(Aim(-34.0, 15))
  expect attempt.outcome() == :solved
}

fn trial_of(neighbors: [Puck], goal: Goal) -> Puzzle {
  Puzzle { title: "", story: "", pucks: [gus_at_the_mouth] + neighbors, goal, solution: [] }
}

test "Gus never turns someone he would only graze, and always turns someone a little nearer" {
  (x, y, degrees, changes) = each(
    (54.0, 100.0, 0.0, 0),
    (-54.0, 100.0, 0.0, 0),
    (0.0, 192.0, 30.0, 0),
    (53.0, 100.0, 0.0, 1),
  )
  puzzle = trial_of([stand(:ada, x, y)], Goal { order: [:ada] })
  expect played(puzzle, [Aim(degrees, each(30..=34))]).history.changes.size == changes
}

test "Grandma doesn't cure someone who would only graze her" {
  puzzle =
    trial_of([stand(:grandma, 54.0, 100.0), stand(:ada, 0.0, -100.0)], Goal { order: [:ada] })
  attempt = played(puzzle, [Aim(0.0, each(30..=34))])
  expect attempt.outcome() == :solved and attempt.history.changes.size == 1
}

test "a neighbor slides past someone she would only graze" {
  goal = Goal { order: [:ada], spared: [:ben] }
  puzzle = trial_of([stand(:ada, 0.0, 200.0), stand(:ben, 54.0, 0.0)], goal)
  expect played(puzzle, [Aim(0.0, each(30..=34))]).outcome() == :solved
}
