// Which puzzles there are to choose from, and the best that the player has done on each.
import json { Json }

import ./campaign
import ./challenge { Challenge }
import ./puzzle { Puzzle }
import ./streets { StreetNumber }

pub const level_count: Int = campaign.puzzles.size
pub type LevelNumber = Int where 1 <= it <= level_count
pub type Choice = level(LevelNumber) | street(StreetNumber)

pub fn Choice.puzzle(self) -> Puzzle {
  match self {
    :level(number) => campaign.puzzles[number - 1]
    :street(number) => streets.street(number)
  }
}

// After the last level come the streets, which go round in a circle.
pub fn Choice.next(self) -> Choice {
  claim if self == :street(streets.street_count) {
    result == :street(1)
  } else {
    result.place() == @place() + 1
  }

  match self {
    :level(number) => if number < level_count { :level(number + 1) } else { :street(1) }
    :street(number) => :street(number % streets.street_count + 1)
  }
}

// How many puzzles come before this one.
spec fn Choice.place(self) -> Int {
  match self {
    :level(number) => number - 1
    :street(number) => level_count + number - 1
  }
}

// Players' stars are saved under these keys, so they can't change.
fn Choice.key(self) -> Text {
  match self {
    :level(number) => "level {number}"
    :street(number) => "street {number}"
  }
}

fn key_of(challenge: Challenge) -> Text { "shared {json.encode(challenge)}" }

pub type StarCount = Int where 0 <= it <= 3

pub type Progress { best: Map<Text, StarCount> }
pub Progress is Json

pub fn Progress.new() -> Progress {
  claim every choice: Choice { result.stars(choice) == 0 }

  Progress { best: Map() }
}

// This is none if the text can't be read at all.
pub fn from_saved(text: Str) -> Progress? { json.try_decode<Progress>(text) else salvage(text) }

// Reads the entries one by one, so that a damaged one costs no other puzzle its stars.
fn salvage(text: Str) -> Progress? {
  options = json.Options { allow_duplicates: true, keep_deeper_raw: true }
  saved = json.parse_with(text, options) catch _ { return none }
  entries = saved.at("best").entries() catch _ { return none }
  var best = Map<Text, StarCount>()
  for entry in entries {
    if entry.value.value() is not :number(_) { continue }
    stars = entry.value.decimal(min: 0, max: 3, places: 0) catch _ { continue }
    best[entry.name] = max(stars, best.get(entry.name) else 0)
  }

  Progress { best }
}

pub fn Progress.stars(self, choice: Choice) -> StarCount { @best.get(choice.key()) else 0 }

pub fn Progress.record(edit self, choice: Choice, stars: StarCount) {
  claim @stars(choice) == max(old @stars(choice), stars)

  // Winning one puzzle neither earns nor costs stars for any other.
  claim every other: Choice { other == choice or @stars(other) == old @stars(other) }
  claim every shared: Challenge { @shared_stars(shared) == old @shared_stars(shared) }

  if stars > @stars(choice) { @best[choice.key()] = stars }
}

pub fn Progress.shared_stars(self, shared: Challenge) -> StarCount {
  @best.get(key_of(shared)) else 0
}

pub fn Progress.record_shared(edit self, shared: Challenge, stars: StarCount) {
  claim @shared_stars(shared) == max(old @shared_stars(shared), stars)

  // A shared puzzle neither earns nor costs stars for any other, numbered or shared.
  claim every choice: Choice { @stars(choice) == old @stars(choice) }

  // Keys can be read back, which is why no two shared puzzles have the same one.
  claim every other: Challenge {
    other == shared
      or (json.try_decode<Challenge>(json.encode(other)) == other
        and @shared_stars(other) == old @shared_stars(other))
  }

  if stars > @shared_stars(shared) { @best[key_of(shared)] = stars }
}

pub fn Progress.first_unsolved(self) -> Choice {
  claim every other: Choice {
    if other.place() < result.place() { @stars(other) > 0 }
  }

  claim @stars(result) == 0 or every other: Choice { @stars(other) > 0 }

  var choice = Choice.level(1)
  for passed in 0..level_count + streets.street_count {
    invariant passed == level_count + streets.street_count or choice.place() == passed

    if @stars(choice) == 0 { break }
    choice = choice.next()
  }

  choice
}

expect Choice.level(12).next() == :street(1) and Choice.street(500).next() == :street(1)
