// A puzzle that a player has made, with their best win. It's what is saved, and what a link holds.
import json { Json }

import ./aim { Aim, SavedAim }
import ./attempt { Attempt, played }
import ./layout { Edit, Layout, Refusal }
import ./people { Person }
import ./puzzle { Puzzle, trial_shots }

pub const longest_title = 40
pub const longest_story = 200

pub type Draft {
  pub readonly title: Text,
  pub readonly story: Text,
  pub readonly layout: Layout,
  pub readonly shots: List<SavedAim>,
}
  claim @title.char_count() <= 40 and @story.char_count() <= 200
  claim @shots.size <= 4

pub Draft is Json

pub fn Draft.new() -> Draft { Draft { title: "", story: "", layout: Layout(), shots: [] } }

pub fn Draft.shown_title(self) -> Text {
  if @title.is_blank() { "My street" } else { @title }
}

// The puzzle as a friend gets it.
pub fn Draft.puzzle(self) -> Puzzle {
  Puzzle {
    title: @shown_title(),
    story: @story,
    pucks: @layout.pucks(),
    goal: @layout.goal(),
    solution: @shots.map(shot => shot.aim()),
  }
}

// The puzzle as its maker tries it, which is without their win, so that it stays the same as they
// improve on that. This is none until the order has someone in it.
pub fn Draft.trial(self) -> Puzzle? {
  if @layout.order.is_empty() { none } else { Puzzle { ..@puzzle(), solution: [] } }
}

// This is none until the puzzle is won. The shots may come from a link or from storage, so they're
// played again, and not taken on trust.
pub fn Draft.par(self) -> Int? {
  spec attempt = played(@puzzle(), @puzzle().solution)
  claim (result is not none)
    == (1 <= @shots.size and attempt.shots.size == @shots.size and attempt.outcome() == :solved)
  claim if result is some(par) {
    par == @puzzle().par() and 1 <= par <= 4 and attempt.stars() == 3
  }

  puzzle = @puzzle()
  replay = played(puzzle, puzzle.solution)
  if replay.stars() == 3 and replay.shots.size == puzzle.par() { puzzle.par() } else { none }
}

pub fn Draft.apply(edit self, change: Edit) {
  claim if fails { identical(self, old self) }
  claim @title == old @title and @story == old @story

  // A win never outlasts the places and the goal that it was for.
  claim if @layout == old @layout { @shots == old @shots } else { @shots.is_empty() }

  before = copy @layout
  @layout.apply(change)
  if @layout != before { @shots = [] }
}

pub fn Draft.set_title(edit self, title: Str) {
  claim fails == (title.char_count() > 40)
  claim if fails { identical(self, old self) } else { @title == title }
  claim @story == old @story and identical(@layout, old @layout) and @shots == old @shots

  if title.char_count() > longest_title { fail Refusal.title_too_long }
  @title = title
}

pub fn Draft.set_story(edit self, story: Str) {
  claim fails == (story.char_count() > 200)
  claim if fails { identical(self, old self) } else { @story == story }
  claim @title == old @title and identical(@layout, old @layout) and @shots == old @shots

  if story.char_count() > longest_story { fail Refusal.story_too_long }
  @story = story
}

// Keeps these shots if they win the puzzle as it now stands, and are the first or the fewest to.
pub fn Draft.record_win(edit self, aims: [Aim]) {
  claim @title == old @title and @story == old @story and identical(@layout, old @layout)
  claim identical(self, old self) or @par() == aims.size
  claim if (old self).par() is some(par) and aims.size >= par { identical(self, old self) }

  if aims.size > trial_shots { return }
  if @par() is some(par) and aims.size >= par { return }
  won = Draft { ..self, shots: aims.map(aim => aim.saved()) }
  if won.par() is not none { self = won }
}

// Makes the chain of an attempt at this puzzle its goal, and the attempt its win.
pub fn Draft.adopt(edit self, attempt: Attempt) {
  require not attempt.chain().is_empty()

  // The order is exactly who turned green in these changes, which `diagram_of` has as its rows.
  spec rows = attempt.history.changes
  spec turned = rows.filter(row => row.mood == :green).map(row => row.who)
  claim if fails { identical(self, old self) } else { @layout.order == turned }
  claim if succeeds {
    every person: Person {
      @layout.spared.has(person) == (old @layout.spared.has(person) and not turned.has(person))
    }
  }

  claim @title == old @title and @story == old @story
  claim identical(@layout.places, old @layout.places)

  // A chain from this street is refused only if it would overfill the goal.
  spec is_from_here = every person in turned {
    person == :gus or (person != :grandma and old @layout.places.has(person))
  }

  spec still_spared = (old @layout.spared).count(person => not turned.has(person))
  claim succeeds == (is_from_here and turned.size + still_spared <= 8)

  // The new goal never asks for something that the attempt didn't do, or forbids what it did.
  claim if succeeds { @layout.goal().is_met_by(rows) }

  // A new goal is never left with shots that don't win it.
  claim @layout == old @layout or @shots.is_empty() or @par() is not none

  // While the goal is the same, a win is only ever replaced by a shorter one.
  claim if @layout == old @layout and (old self).par() is some(par) {
    @shots == old @shots or @shots.size < par
  }

  layout = @layout.with_order(attempt.chain())
  if layout != @layout { self = Draft { ..self, layout, shots: [] } }

  // The new goal watches every turning.
  goal = @layout.goal()
  proof filter_same(rows, row => goal.watches(row), row => row.mood == :green)

  // Playing for the new goal stops at the shot that wins, and so drops any that came after it.
  replay = played(Puzzle { ..attempt.puzzle, goal }, attempt.aims())
  @record_win(replay.aims())
}
