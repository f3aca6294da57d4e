import random

import ./building { drafted, one_shot, put, the_line, the_rattle, two_shots, won }
import ./judge { Goal }
import ./layout { place_near }
import ./link
import ./physics { puck_of, ticks_per_slide }
import ./puzzle { free_play }
import ./vector { Vector }

test "a win sets the par, and only a shorter one replaces it" {
  var draft = the_line()
  expect draft.par() is none
  draft.record_win(two_shots)
  draft.record_win([Aim(0.0, 5), Aim(0.0, 30)])
  expect draft.par() == 2 and draft.puzzle().solution == two_shots
  draft.record_win(one_shot)
  draft.record_win(two_shots)
  expect draft.par() == 1 and draft.puzzle().solution == one_shot
}

test "shots count only if there are one to four, and the last of them wins" {
  (out, back) = (Aim(0.0, 5), Aim(180.0, 5))
  expect won(the_line(), [out, back, out, Aim(0.0, 30)]).par() == 4
  expect won(the_line(), [out, back, out, back, Aim(0.0, 30)]) == the_line()
  expect won(the_line(), [Aim(0.0, 10)]) == the_line()
  expect won(the_line(), [Aim(0.0, 30), back]) == the_line()
  expect won(the_line(), []) == the_line()
}

test "a change to a place or to the goal withdraws the par" {
  var draft = won(the_line(), one_shot)
  draft.apply(
    each(
      put(:cleo, 151, 0),
      put(:dev, -200, 0),
      :remove(:cleo),
      :add_to_order(:ada),
      :drop_from_order(1),
      :reorder(from: 0, to: 1),
      :spare(:gus),
      :stop_sparing(:cleo),
    )
  )

  expect draft.par() is none
}

test "the par outlasts new words, a refused edit and one that changes nothing" {
  var draft = won(the_line(), one_shot)
  draft.set_title("Tea")
  draft.set_story("And cake.")
  draft.apply(put(:cleo, 150, 0))
  expect draft.apply(put(:cleo, 271, 0)) fails Refusal.too_far
  expect draft.par() == 1 and draft.puzzle().title == "Tea" and draft.puzzle().story == "And cake."
}

test "the words are limited in characters, and a blank title is My street" {
  var draft = Draft()
  draft.set_title(each("", "  "))
  expect draft.puzzle().title == "My street"
  draft.set_title("🌿".repeat(40))
  draft.set_story("é".repeat(200))
  expect draft.set_title("a".repeat(41)) fails Refusal.title_too_long
  expect draft.set_story("a".repeat(201)) fails Refusal.story_too_long
  expect draft.title == "🌿".repeat(40) and draft.story == "é".repeat(200)
}

test "a puzzle with an empty order can't be tried or won" {
  draft = drafted([put(:ada, 0, 100), :spare(:ada)])
  expect draft.trial() is none and won(draft, [Aim(180.0, 5)]).par() is none
}

test "a puzzle that has a par is still tried with four shots" {
  expect won(the_line(), one_shot).trial()?.shot_limit() == 4
}

test "saved shots that don't win give no par, and don't stand in the way of a real win" {
  draft = Draft { ..the_line(), shots: [Aim(0.0, 10).saved()] }
  expect draft.par() is none and won(draft, two_shots).par() == 2
}

fn tried(draft: Draft, aims: [Aim]) -> Attempt {
  played(draft.trial() else panic("the order is empty"), aims)
}

fn adopted(take draft: Draft, aims: [Aim]) -> Draft {
  draft.adopt(tried(draft, aims))
  draft
}

test "a chain's par counts idle shots before its last turning, and none after" {
  (out, back) = (Aim(0.0, 5), Aim(180.0, 5))
  aims = [out, back, Aim(0.0, 10), back]
  draft = adopted(the_line(), aims)
  expect tried(the_line(), aims).outcome() == :out_of_shots
  expect draft.layout.goal() == Goal { order: [:ada], spared: [:cleo] }
  expect draft.par() == 3 and draft.puzzle().solution == aims[..3]
}

test "a chain that's the goal already replaces only a longer win" {
  (longer, shorter) = (won(the_line(), two_shots), won(the_line(), one_shot))
  expect adopted(shorter, two_shots) == shorter and adopted(shorter, [Aim(0.0, 31)]) == shorter
  expect adopted(longer, one_shot) == shorter
}

test "a chain that's a new goal replaces even a shorter win" {
  var draft = the_line()
  draft.apply(:drop_from_order(0))
  expect adopted(won(draft, one_shot), two_shots) == won(the_line(), two_shots)
}

test "Gus is in the chain only if he catches it back, and then isn't spared" {
  draft = drafted([put(:ada, 0, 100), put(:grandma, -100, 200), :add_to_order(:ada), :spare(:gus)])
  expect adopted(draft, [Aim(0.0, 10)]).layout.goal() == Goal { order: [:ada], spared: [:gus] }
  expect adopted(draft, [Aim(-1.0, 100)]).layout.goal() == Goal { order: [:ada, :gus] }
}

test "a chain is refused if, with those who are still spared, it has over eight entries" {
  var draft = the_rattle()
  expect adopted(draft, [Aim(0.0, 85)]).layout.order == List.filled(8, Person.ada)
  expect adopted(draft, [Aim(0.0, 95)]) fails Refusal.goal_full
  draft.apply(:spare(:gus))
  expect adopted(draft, [Aim(0.0, 80)]).layout.order == List.filled(7, Person.ada)
  expect adopted(draft, [Aim(0.0, 85)]) fails Refusal.goal_full
}

// The neighbors crowd round Grandma, which makes for long chains.
fn any_draft(edit dice: random.Rng) -> Draft {
  var draft = drafted([put(:grandma, 0, 0), put(:ada, 0, 100), :add_to_order(:ada)])
  for person in Person.all.filter(person => person is not :ada | :grandma) {
    spot = Vector.toward(dice.float() * 360.0) * F64(dice.between(56, 150))
    _ = draft.apply(:put(person, place_near(spot))) catch _ {}
    entry: Edit = if dice.below(4) == 0 { :add_to_order(person) } else { :spare(person) }
    if dice.below(2) == 0 {
      _ = draft.apply(entry) catch _ {}
    }
  }

  draft
}

test "any chain that fits gives a link, which its shots win with the same changes" (seed: u32) {
  var dice = random.new(seed)
  var draft = any_draft(edit dice)
  aims = List.filled_by(1 + dice.below(4), _ => {
    Aim(F64(dice.between(-60, 60)) / 2.0, dice.between(5, 100))
  })

  attempt = tried(draft, aims)
  turnings = attempt.history.changes.filter(change => change.mood == :green)
  last = turnings.last() else return
  order = turnings.map(change => change.who)
  spared = draft.layout.goal().spared.filter(person => not order.has(person))
  if order.size + spared.size > 8 {
    expect draft.adopt(attempt) fails Refusal.goal_full
    return
  }

  draft.adopt(attempt)
  sent = link.open(link.code_for(draft) else "")?.puzzle() else panic("there's no link")
  expect sent.pucks == attempt.puzzle.pucks and sent.goal == Goal { order, spared }
  expect sent.solution == aims[..=last.time / ticks_per_slide]
  expect attempt.history.changes.starts_with(played(sent, sent.solution).history.changes)
}

// The numbered puzzles leave room between their pucks, but a player can pack them against the curb.
test "in the tightest crowd, pucks never overlap or leave the street" (seed: u32) {
  var dice = random.new(seed), draft = Draft()
  var people = Person.all.filter(person => person != :gus)
  dice.shuffle(edit people)
  corner = Vector.toward(F64(dice.below(8)) * 45.0) * 270.0
  for person in people {
    for tries in 0..400 {
      spot = corner + Vector.toward(dice.float() * 360.0) * F64(tries)
      draft.apply(:put(person, place_near(spot))) catch _ { continue }
      break
    }
  }

  var attempt = Attempt(free_play(draft.layout.pucks()))
  for _ in 0..4 {
    gus = puck_of(attempt.pucks_at(attempt.end_time()), :gus).position
    attempt.shoot(Aim((corner - gus).bearing() + F64(dice.between(-10, 10)), 100))
    pucks = attempt.pucks_at(attempt.end_time())
    for index, puck in pucks {
      (x, y) = (puck.position.x, puck.position.y)
      expect puck.position.length() < 273.01 or (x.abs() < 90.0 and 0.0 < y < 393.01)
      expect pucks[..index].all(other => (other.position - puck.position).length() > 53.99)
    }
  }
}
