import ./outlines { fingerprint, outline }
import ./physics { puck_of }

test "every street can be solved in one shot, with a degree to spare either way" {
  set_time_limit(120s)
  for number in 1..=street_count {
    puzzle = street(number)
    expect 3 <= puzzle.goal.order.size <= 5 and puzzle.par() == 1
    aim = puzzle.solution[0]
    for error in [-1.0, 0.0, 1.0] {
      expect played(puzzle, [Aim(aim.degrees + error, aim.power)]).stars() == 3
    }
  }
}

test "a street depends on its number alone" {
  expect street(7) == street(7) and street(7).pucks != street(8).pucks
}

// These next two tests record the streets as they were first released. If either fails, addresses
// that people have sent and stars that they've saved now belong to other puzzles, so mend the code.
// A street is found by playing it, so a change to the physics or the rules can do that too.
test "street 42 is the one that was shared" {
  expect outline(street(42))
    == "Juniper Circle, par 1: turn [ben dev iris], spare [elsa], among "
      + "gus 0 300, iris -168 -12, ben -136 151, hank 51 -78, grandma 67 157, elsa 142 60, "
      + "dev -162 -140"
}

test "all 500 streets are the ones that were shared" {
  set_time_limit(120s)
  all = List.filled_by(street_count, index => outline(street(index + 1)))
  expect Set.of(all).size == 500
  expect fingerprint(all) == "ad097096f640e22624074832c22bdc134632a6e0e928a4f314be3298ecb5ed62"
}

test "a real shot that skims the bend stops at the limit on impacts, and play goes on" {
  // The first shot leaves Gus a hair from the bend, and the second sends him along it.
  attempt = played(street(213), [Aim(-138.0, 26), Aim(64.0, 100)])
  expect attempt.shots[1].slide.impacts.size == 2000 and attempt.outcome() == :open

  // He's left touching the bend, and a shot from there mustn't go through it.
  for degrees in 0..360 {
    gus = puck_of(attempt.slide_for(Aim(F64(degrees), 5)).resting, :gus)
    expect gus.position.length() < 273.001
  }
}
