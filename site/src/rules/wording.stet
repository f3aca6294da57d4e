// The sentences in which the page reports on an attempt, or on an edit.
import ./attempt { Attempt }
import ./draft { longest_story, longest_title }
import ./envy { Change }
import ./judge { Goal }
import ./layout { Refusal, least_gap, most_entries, reach }

pub data Report { headline: Text, detail: Text }

// This is none while the attempt is open. `par` is the one that the page shows.
pub fn report_on(attempt: Attempt, par: Int?) -> Report? {
  goal = attempt.puzzle.goal
  done = goal.judge(attempt.history.changes).done
  match attempt.outcome() {
    :open => none
    :solved => report_on_win(attempt.shots.size, par)
    :spoiled(slip) => report_on_slip(slip, goal, done)
    :everyone_cured => Report {
      headline: "Peace on the street",
      detail: "Grandma cured the last green puck, so there’s no envy left to spread.",
    }
    :out_of_shots => Report {
      headline: "Out of shots",
      detail: "{goal.order[done].title} was next.",
    }
  }
}

// A win is on show with no par only if another tab has since withdrawn it.
fn report_on_win(shots: Int, par: Int?) -> Report {
  Report {
    headline: "Green with envy!",
    detail: "Solved in {shots.with_noun("shot", "shots")}. Par is {par else 0}.",
  }
}

fn report_on_slip(slip: Change, goal: Goal, done: Int) -> Report {
  (who, by) = (slip.who.title, slip.by.title)
  if goal.spared.has(slip.who) {
    return Report {
      headline: "Poor {who}",
      detail: "{who} was to be spared, but caught it from {by}.",
    }
  }

  if not goal.order[done..].has(slip.who) {
    return Report {
      headline: "Once too often",
      detail: "{who} was cured, and then caught it again from {by}.",
    }
  }

  Report {
    headline: "Out of order",
    detail: "{who} caught it from {by}, but {goal.order[done].title} was next.",
  }
}

pub fn describe(change: Change) -> Report {
  (who, by) = (change.who.title, change.by.title)
  match change.mood {
    :green => Report { headline: "{who} turned green", detail: "caught it from {by}" }
    :tempted(_) => Report { headline: "{who} was tempted", detail: "by {by}" }
    :content => Report { headline: "{who} was cured", detail: "by {by}" }
  }
}

pub fn standing(par: Int?) -> Text {
  if par is some(shots) { "Par {shots}" } else { "Not won yet" }
}

pub fn reason_for(refusal: Refusal) -> Text {
  match refusal {
    :not_whole => "A place is two whole numbers, such as 0 and -100."
    :too_far => "That’s too far out. Neighbors stand at most {reach} from the middle."
    :too_close(other) =>
      "That’s too close to {other.title}. Pucks stand at least {least_gap} apart."
    :gus_stays => "Gus always starts at the mouth of the street."
    :absent(person) => "{person.title} isn’t on the street."
    :grandma_listed => "Grandma never turns green, so she can’t be listed."
    :in_order(person) => "{person.title} is in the order, and so can’t be spared."
    :spared(person) => "{person.title} is to be spared, and so can’t be in the order."
    :goal_full => "The order and those to be spared have {most_entries} entries at most."
    :title_too_long => "A title has {longest_title} characters at most."
    :story_too_long => "A story has {longest_story} characters at most."
  }
}
