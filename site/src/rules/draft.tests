import random

import ./attempt { Attempt }
import ./building { drafted, one_shot, put, the_line, two_shots, won }
import ./judge { Goal }
import ./layout { place_near }
import ./people { Person }
import ./physics { puck_of }
import ./vector { Vector }

test "a win sets the par, and only a shorter one replaces it" {
  var draft = the_line()
  expect draft.par() is none
  draft.record_win(two_shots)
  draft.record_win([Aim(0.0, 5), Aim(0.0, 30)])
  expect draft.par() == 2 and draft.puzzle().solution == two_shots
  draft.record_win(one_shot)
  draft.record_win(two_shots)
  expect draft.par() == 1 and draft.puzzle().solution == one_shot
}

test "shots count only if there are one to four, and the last of them wins" {
  (out, back) = (Aim(0.0, 5), Aim(180.0, 5))
  expect won(the_line(), [out, back, out, Aim(0.0, 30)]).par() == 4
  expect won(the_line(), [out, back, out, back, Aim(0.0, 30)]) == the_line()
  expect won(the_line(), [Aim(0.0, 10)]) == the_line()
  expect won(the_line(), [Aim(0.0, 30), back]) == the_line()
  expect won(the_line(), []) == the_line()
}

test "a change to a place or to the goal withdraws the par" {
  var draft = won(the_line(), one_shot)
  draft.apply(
    each(
      put(:cleo, 151, 0),
      put(:dev, -200, 0),
      :remove(:cleo),
      :add_to_order(:ada),
      :drop_from_order(1),
      :reorder(from: 0, to: 1),
      :spare(:gus),
      :stop_sparing(:cleo),
    )
  )

  expect draft.par() is none
}

test "the par outlasts new words, a refused edit and one that changes nothing" {
  var draft = won(the_line(), one_shot)
  draft.set_title("Tea")
  draft.set_story("And cake.")
  draft.apply(put(:cleo, 150, 0))
  expect draft.apply(put(:cleo, 271, 0)) fails Refusal.too_far
  expect draft.par() == 1 and draft.puzzle().title == "Tea" and draft.puzzle().story == "And cake."
}

test "the words are limited in characters, and a blank title is My street" {
  var draft = Draft()
  draft.set_title(each("", "  "))
  expect draft.puzzle().title == "My street"
  draft.set_title("🌿".repeat(40))
  draft.set_story("é".repeat(200))
  expect draft.set_title("a".repeat(41)) fails Refusal.title_too_long
  expect draft.set_story("a".repeat(201)) fails Refusal.story_too_long
  expect draft.title == "🌿".repeat(40) and draft.story == "é".repeat(200)
}

test "a puzzle with an empty order can't be tried or won" {
  draft = drafted([put(:ada, 0, 100), :spare(:ada)])
  expect draft.trial() is none and won(draft, [Aim(180.0, 5)]).par() is none
}

test "a puzzle that has a par is still tried with four shots" {
  expect won(the_line(), one_shot).trial()?.shot_limit() == 4
}

test "saved shots that don't win give no par, and don't stand in the way of a real win" {
  draft = Draft { ..the_line(), shots: [Aim(0.0, 10).saved()] }
  expect draft.par() is none and won(draft, two_shots).par() == 2
}

// The numbered puzzles leave room between their pucks, but a player can pack them against the curb.
test "in the tightest crowd, pucks never overlap or leave the street" (seed: u32) {
  var dice = random.new(seed), draft = Draft()
  var people = Person.all.filter(person => person != :gus)
  dice.shuffle(edit people)
  corner = Vector.toward(F64(dice.below(8)) * 45.0) * 270.0
  for person in people {
    for tries in 0..400 {
      spot = corner + Vector.toward(dice.float() * 360.0) * F64(tries)
      draft.apply(:put(person, place_near(spot))) catch _ { continue }
      break
    }
  }

  var attempt = Attempt(Puzzle { ..draft.puzzle(), goal: Goal { order: [:grandma] } })
  for _ in 0..4 {
    gus = puck_of(attempt.pucks_at(attempt.end_time()), :gus).position
    attempt.shoot(Aim((corner - gus).bearing() + F64(dice.between(-10, 10)), 100))
    pucks = attempt.pucks_at(attempt.end_time())
    for index, puck in pucks {
      (x, y) = (puck.position.x, puck.position.y)
      expect puck.position.length() < 273.01 or (x.abs() < 90.0 and 0.0 < y < 393.01)
      expect pucks[..index].all(other => (other.position - puck.position).length() > 53.99)
    }
  }
}
