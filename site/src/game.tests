// Plays the page with generated moves, and compares all that it shows with the proved rules.
import random { Rng }
import test_tabs { BrowserTab, css, open_tab, wait }

import ./playing { best, place_of, steps, verdict }
import ./rules/attempt { played }
import ./rules/campaign
import ./rules/envy { Change, mood_after }
import ./rules/puzzle { Puzzle }
import ./views/face { mood_name }
import ./views/scenery { point }
import ./rules/progress

with test_tabs

type Move =
  | shoot(degrees: Int, power: Int)
  | shoot_as_shown
  | shoot_and_take_back
  | take_back
  | start_over
  | wind(percent: Int)
  | replay_or_pause
  | reload

fn random_move(edit dice: Rng) -> Move {
  match dice.below(12) {
    0..=2 => :shoot(dice.between(-60, 60), dice.between(5, 100))
    3 | 4 => :shoot_as_shown
    5 => :shoot_and_take_back
    6 => :take_back
    7 => :start_over
    8 | 9 => :wind(dice.between(0, 100))
    10 => :replay_or_pause
    else => :reload
  }
}

fn in_words(change: Change) -> Text {
  match change.mood {
    :green => "{change.who.title} turned green: caught it from {change.by.title}"
    :tempted(_) => "{change.who.title} was tempted: by {change.by.title}"
    :content => "{change.who.title} was cured: by {change.by.title}"
  }
}

fn expect_story(tab: BrowserTab, expected: Attempt) {
  expect steps(tab) == expected.history.changes.map(in_words)
  expect tab.count(css(".branch")) == expected.history.changes.size
  expect verdict(tab).is_empty() == (expected.outcome() == :open)
  expect (tab.count(css(".verdict.won")) == 1) == (expected.outcome() == :solved)
}

fn expect_street(tab: BrowserTab, expected: Attempt, moment: Int) {
  so_far = expected.history.changes.filter(change => change.time < moment)
  expect tab.count(css(".to-come")) == expected.history.changes.size - so_far.size
  expect tab.count(css(".goal .done")) == expected.puzzle.goal.judge(so_far).done
  for puck in expected.pucks_at(moment) {
    (name, mood) = (puck.person.name, mood_name(mood_after(so_far, puck.person)))
    expect place_of(tab, name) == "translate({point(puck.position)})"
    expect tab.count(css(".puck-{name} .mood-{mood}")) == 1
  }
}

// What the page should know: the aims that stand, and the moment on show. That's none during a
// replay, which is left running for the next move to interrupt.
data Model { puzzle: Puzzle, aims: List<Aim> = [], moment: Int? = 0 }

fn Model.attempt(self) -> Attempt { played(@puzzle, @aims) }

fn Model.keep(edit self, take aims: List<Aim>) {
  @moment = aims.size * ticks_per_slide
  @aims = aims
}

fn Model.make(edit self, move: Move, tab: BrowserTab) {
  is_open = @attempt().outcome() == :open
  tab.set_frame_rate(10)
  match move {
    :shoot(degrees, power) => if is_open {
      playing.shoot(tab, F64(degrees), power)
      @keep(@aims + [Aim(F64(degrees), power)])
    }
    :shoot_as_shown => if is_open {
      playing.shoot_as_shown(tab)
      is_on_course = @aims.size < @puzzle.solution.size and @puzzle.solution.starts_with(@aims)
      @keep(@puzzle.solution[..if is_on_course { @aims.size + 1 } else { 1 }])
    }
    :shoot_and_take_back => if is_open {
      tab.click("Shoot")
      wait(700ms)
      tab.press("z")
      @keep(@aims)
    }
    :take_back => {
      tab.press("z")
      @keep(@aims[..max(@aims.size - 1, 0)])
    }
    :start_over => {
      tab.press("r")
      @keep([])
    }
    :wind(percent) => if not @aims.is_empty() {
      tab.type("Wind through the shots", "{percent * @aims.size}")
      @moment = percent * @aims.size * ticks_per_slide / 100
    }
    :replay_or_pause => if not @aims.is_empty() {
      tab.click(css(".story-heading button"))
      wait(500ms)
      @moment = none
    }
    :reload => {
      tab.reload()
      @keep([])
    }
  }
}

fn play(level: progress.LevelNumber, moves: [Move]) {
  tab = open_tab("/?puzzle={level}")
  var model = Model { puzzle: campaign.puzzles[level - 1] }, stars = 0
  for move in moves {
    model.make(move, tab)
    expected = model.attempt()
    expect_story(tab, expected)
    if model.moment is some(moment) { expect_street(tab, expected, moment) }
    stars = max(stars, expected.stars())
    expect (best(tab) else "0 of 3 stars") == "{stars} of 3 stars"
  }
}

// A run in Chromium takes seconds, so there's one for each level, and not hundreds.
test "the page shows what the rules give, after random moves on each level" {
  set_time_limit(180s)
  level = each(1..=progress.level_count)
  var dice = random.new(level), moves = List<Move>()
  for _ in 0..12 { moves.push(random_move(edit dice)) }
  play(level, moves)
}

test "the page shows what the rules give, after every kind of move in a puzzle of two shots" {
  set_time_limit(120s)
  play(11, [
    :take_back, :start_over, :shoot_as_shown, :wind(30), :shoot_and_take_back, :replay_or_pause,
    :shoot_as_shown, :wind(75), :take_back, :replay_or_pause, :shoot(40, 20), :replay_or_pause,
    :start_over, :shoot(0, 50), :reload,
  ])
}
