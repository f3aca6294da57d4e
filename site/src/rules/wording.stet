// The sentences in which the page reports on an attempt.
import ./attempt { Attempt }
import ./envy { Change }
import ./judge { Goal }

pub data Report { headline: Text, detail: Text }

// This is none while the attempt is open.
pub fn report_on(attempt: Attempt) -> Report? {
  goal = attempt.puzzle.goal
  done = goal.judge(attempt.history.changes).done
  match attempt.outcome() {
    :open => none
    :solved => Report {
      headline: "Green with envy!",
      detail: "Solved in {attempt.shots.size.with_noun("shot", "shots")}. Par is {attempt.puzzle.par()}.",
    }
    :spoiled(slip) => report_on_slip(slip, goal, done)
    :everyone_cured => Report {
      headline: "Peace on the street",
      detail: "Grandma cured the last green puck, so there’s no envy left to spread.",
    }
    :out_of_shots => Report {
      headline: "Out of shots",
      detail: "{goal.order[done].title} was next.",
    }
  }
}

fn report_on_slip(slip: Change, goal: Goal, done: Int) -> Report {
  (who, by) = (slip.who.title, slip.by.title)
  if goal.spared.has(slip.who) {
    return Report {
      headline: "Poor {who}",
      detail: "{who} was to be spared, but caught it from {by}.",
    }
  }

  if not goal.order[done..].has(slip.who) {
    return Report {
      headline: "Once too often",
      detail: "{who} was cured, and then caught it again from {by}.",
    }
  }

  Report {
    headline: "Out of order",
    detail: "{who} caught it from {by}, but {goal.order[done].title} was next.",
  }
}

pub fn describe(change: Change) -> Report {
  (who, by) = (change.who.title, change.by.title)
  match change.mood {
    :green => Report { headline: "{who} turned green", detail: "caught it from {by}" }
    :tempted(_) => Report { headline: "{who} was tempted", detail: "by {by}" }
    :content => Report { headline: "{who} was cured", detail: "by {by}" }
  }
}
