// A puzzle that a player has made, with their best win. It's what is saved, and what a link holds.
import json { Json }

import ./aim { Aim, SavedAim }
import ./attempt { played }
import ./layout { Edit, Layout, Refusal }
import ./puzzle { Puzzle, trial_shots }

pub const longest_title = 40
pub const longest_story = 200

pub type Draft {
  pub readonly title: Text,
  pub readonly story: Text,
  pub readonly layout: Layout,
  pub readonly shots: List<SavedAim>,
}
  claim @title.char_count() <= 40 and @story.char_count() <= 200
  claim @shots.size <= 4

pub Draft is Json

pub fn Draft.new() -> Draft { Draft { title: "", story: "", layout: Layout(), shots: [] } }

pub fn Draft.shown_title(self) -> Text {
  if @title.is_blank() { "My street" } else { @title }
}

// The puzzle as a friend gets it.
pub fn Draft.puzzle(self) -> Puzzle {
  Puzzle {
    title: @shown_title(),
    story: @story,
    pucks: @layout.pucks(),
    goal: @layout.goal(),
    solution: @shots.map(shot => shot.aim()),
  }
}

// The puzzle as its maker tries it. This is none until the order has someone in it.
pub fn Draft.trial(self) -> Puzzle? {
  if @layout.order.is_empty() { none } else { Puzzle { ..@puzzle(), solution: [] } }
}

// This is none until the puzzle is won. The shots may come from a link or from storage, so they're
// played again, and not taken on trust.
pub fn Draft.par(self) -> Int? {
  spec attempt = played(@puzzle(), @puzzle().solution)
  claim (result is not none)
    == (1 <= @shots.size and attempt.shots.size == @shots.size and attempt.outcome() == :solved)
  claim if result is some(par) {
    par == @puzzle().par() and 1 <= par <= 4 and attempt.stars() == 3
  }

  puzzle = @puzzle()
  replay = played(puzzle, puzzle.solution)
  if replay.stars() == 3 and replay.shots.size == puzzle.par() { puzzle.par() } else { none }
}

pub fn Draft.apply(edit self, change: Edit) {
  claim if fails { identical(self, old self) }
  claim @title == old @title and @story == old @story

  // A win never outlasts the places and the goal that it was for.
  claim if @layout == old @layout { @shots == old @shots } else { @shots.is_empty() }

  before = copy @layout
  @layout.apply(change)
  if @layout != before { @shots = [] }
}

pub fn Draft.set_title(edit self, title: Str) {
  claim fails == (title.char_count() > 40)
  claim if fails { identical(self, old self) } else { @title == title }
  claim @story == old @story and identical(@layout, old @layout) and @shots == old @shots

  if title.char_count() > longest_title { fail Refusal.title_too_long }
  @title = title
}

pub fn Draft.set_story(edit self, story: Str) {
  claim fails == (story.char_count() > 200)
  claim if fails { identical(self, old self) } else { @story == story }
  claim @title == old @title and identical(@layout, old @layout) and @shots == old @shots

  if story.char_count() > longest_story { fail Refusal.story_too_long }
  @story = story
}

// Keeps these shots if they win the puzzle as it now stands, and are the first or the fewest to.
pub fn Draft.record_win(edit self, aims: [Aim]) {
  claim @title == old @title and @story == old @story and identical(@layout, old @layout)
  claim identical(self, old self) or @par() == aims.size
  claim if (old self).par() is some(par) and aims.size >= par { identical(self, old self) }

  if aims.size > trial_shots { return }
  if @par() is some(par) and aims.size >= par { return }
  won = Draft { ..self, shots: aims.map(aim => aim.saved()) }
  if won.par() is not none { self = won }
}
