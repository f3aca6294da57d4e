import ./aim { Aim }
import ./attempt { played }
import ./campaign { puzzles }
import ./puzzle { Puzzle }

test "someone who turns again after their last place in the order is reported as that" {
  second_thoughts = Puzzle { ..puzzles[7], goal: Goal { order: [:ada, :ben] } }
  expect report_on(played(second_thoughts, second_thoughts.solution), second_thoughts.par())
    == Report {
      headline: "Once too often",
      detail: "Ada was cured, and then caught it again from Gus.",
    }
}

test "any run of shots has a report exactly when it's over" (shots: List<(u16, u8)>, pick: u8) {
  aims = shots.map(((degrees, power)) => Aim(F64(degrees), power))
  attempt = played(puzzles[Int(pick) % puzzles.size], aims)
  expect (report_on(attempt, attempt.puzzle.par()) is none) == (attempt.outcome() == :open)
}

test "the one who was next is the first whose place wasn't filled" {
  // This shot turns Ada and then Ben.
  mower = puzzles[0]
  wrong = Puzzle { ..mower, goal: Goal { order: [:ada, :dev, :ben] } }
  expect report_on(played(wrong, mower.solution), wrong.par())?.detail
    == "Ben caught it from Ada, but Dev was next."

  short = Puzzle { ..mower, goal: Goal { order: [:ada, :ben, :dev] } }
  expect report_on(played(short, mower.solution + [Aim(180.0, 5), Aim(180.0, 5)]), short.par())
    == Report { headline: "Out of shots", detail: "Dev was next." }
}
