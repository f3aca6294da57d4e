import random

import ./puzzle { stand }

// A puck that's about to travel this far across and down.
fn moving(person: Person, x: F64, y: F64, across: F64, down: F64) -> Puck {
  Puck { ..stand(person, x, y), velocity: Vector { x: across, y: down } / F64(ticks_per_slide) }
}

fn gus(x: F64, y: F64, across: F64, down: F64) -> Puck { moving(:gus, x, y, across, down) }

fn rests_at(done: Slide, person: Person, x: F64, y: F64) -> Bool {
  (puck_of(done.resting, person).position - Vector { x, y }).length() < 0.01
}

test "a puck that's hit head on takes over the rest of the journey" {
  done = slide([gus(0.0, 200.0, 0.0, -300.0), stand(:ada, 0.0, 46.0)])
  expect done.impacts == [Impact { tick: 333_333, person: :gus, obstacle: :neighbor(:ada) }]
  expect rests_at(done, :gus, 0.0, 100.0) and rests_at(done, :ada, 0.0, -154.0)
}

test "a glancing blow sends two pucks off at a right angle" {
  // They touch along a 3-4-5 triangle, with 100 still to travel.
  done = slide([gus(0.0, 100.0, 0.0, -200.0), stand(:ada, 32.4, -43.2)])
  expect rests_at(done, :ada, 32.4 + 48.0, -43.2 - 64.0) and rests_at(done, :gus, -48.0, -36.0)
}

test "Grandma doesn't budge" {
  done = slide([gus(0.0, 154.0, 0.0, -150.0), stand(:grandma, 0.0, 0.0)])
  expect rests_at(done, :grandma, 0.0, 0.0) and rests_at(done, :gus, 0.0, 104.0)
}

test "pucks bounce off the bend, the curbs and the barrier, but not the mouth of the road" {
  expect rests_at(slide([gus(0.0, 0.0, 0.0, -300.0)]), :gus, 0.0, -246.0)
  expect rests_at(slide([gus(0.0, 0.0, 0.0, 400.0)]), :gus, 0.0, 386.0)
  expect rests_at(slide([gus(0.0, 350.0, 200.0, 0.0)]), :gus, -52.0, 350.0)
}

test "a puck glances off either corner of the road" {
  // It touches along a 3-4-5 triangle, with 50 still to travel.
  side = each(-1.0, 1.0)
  done = slide([gus(side * 73.8, street.mouth - 121.6, 0.0, 150.0)])
  expect rests_at(done, :gus, side * (73.8 - 48.0), street.mouth - 21.6 - 14.0)
}

test "in a dead heat the lower house number goes first, on either side" {
  side = each(-1.0, 1.0)
  pucks = [
    gus(0.0, 200.0, 0.0, -300.0),
    stand(:ben, side * 30.0, 0.0),
    stand(:ada, side * -30.0, 0.0),
  ]
  tied = Frame { tick: 0, pucks }.coming_impacts()
  expect tied.size == 2 and tied[0].tick == tied[1].tick
  expect slide(pucks).impacts.map(impact => impact.obstacle) == [:neighbor(:ada), :neighbor(:ben)]
}

test "of two collisions at once, the one with the lowest house number of all goes first" {
  // Houses 1 and 4 meet just as 2 and 3 do.
  done = slide([
    moving(:ben, 100.0, 100.0, 0.0, -150.0),
    stand(:ada, 100.0, -54.0),
    moving(:cleo, -100.0, 100.0, 0.0, -150.0),
    stand(:gus, -100.0, -54.0),
  ])

  expect done.impacts == [
    Impact { tick: 666_666, person: :gus, obstacle: :neighbor(:cleo) },
    Impact { tick: 666_666, person: :ada, obstacle: :neighbor(:ben) },
  ]
}

test "in a tie a wall comes after a person, but before those with higher house numbers" {
  // After 100 units, Gus reaches both the barrier and Iris, and Ada reaches Ben.
  done = slide([
    moving(:ada, 0.0, 0.0, 0.0, -150.0),
    stand(:ben, 0.0, -154.0),
    gus(-20.0, 293.0, 0.0, 150.0),
    moving(:iris, 44.0, 293.0, -15.0, 150.0),
  ])

  expect done.impacts[..4] == [
    Impact { tick: 666_666, person: :gus, obstacle: :neighbor(:iris) },
    Impact { tick: 666_666, person: :gus, obstacle: :wall(:barrier) },
    Impact { tick: 666_666, person: :ada, obstacle: :neighbor(:ben) },
    Impact { tick: 666_666, person: :iris, obstacle: :wall(:barrier) },
  ]
}

test "a row of touching pucks passes a blow along in order" {
  row = [stand(:ada, 0.0, -108.0), stand(:ben, 0.0, -54.0), stand(:cleo, 0.0, 0.0)]
  done = slide(row + [gus(0.0, 154.0, 0.0, -200.0)])
  expect done.impacts.map(impact => (impact.person, impact.obstacle))
    == [(:gus, :neighbor(:cleo)), (:ben, :neighbor(:cleo)), (:ada, :neighbor(:ben))]
  expect rests_at(done, :ada, 0.0, -208.0)
}

test "everything stops where it is at the limit on impacts" {
  done = slide([gus(0.0, 350.0, 900.0, 0.0)], limit: 2)
  expect done.impacts.size == 2 and rests_at(done, :gus, -63.0, 350.0)
  expect done.pucks_at(ticks_per_slide - 1) == done.resting
}

test "a shot is stopped at its 2,000th impact" {
  // The curbs are 63 away, and then 126 apart, so this would bounce 2,381 times.
  expect slide([gus(0.0, 350.0, 300_000.0, 0.0)]).impacts.size == 2000
}

// Any two people, one passing the other in any direction, with their centers `distance` apart at
// the closest. Half of the time the other is sliding too. Neither gets as far as a wall.
fn passing(seed: u32, distance: F64) -> List<Puck> {
  var dice = random.new(u64(seed)), people = Person.all.filter(person => person != :grandma)
  dice.shuffle(edit people)
  is_still = dice.below(2) == 0
  other = if is_still and dice.below(4) == 0 { Person.grandma } else { people[1] }
  drift = Vector.toward(dice.float() * 360.0) * (if is_still { 0.0 } else { dice.float() * 40.0 })
  (spot, degrees) = (Vector.toward(dice.float() * 360.0) * 30.0, dice.float() * 360.0)
  (run_up, run_on) = (20.0 + dice.float() * 180.0, 1.0 + dice.float() * 140.0)
  start = spot + Vector.toward(degrees + 90.0) * distance - Vector.toward(degrees) * run_up
  journey = drift + Vector.toward(degrees) * (run_up + run_on)
  [
    moving(people[0], start.x, start.y, journey.x, journey.y),
    moving(other, spot.x, spot.y, drift.x, drift.y),
  ]
}

test "any two pucks in passing collide exactly when they'd come closer than 54" (seed: u32) {
  for side in [-1.0, 1.0] {
    for (distance, impacts) in [(53.0, 1), (53.999_999_998, 1), (54.0, 0), (54.000_000_002, 0)] {
      expect slide(passing(seed, side * distance)).impacts.size == impacts
    }
  }
}

// Everyone, scattered at random, with Gus struck hard.
fn crowd(seed: u32) -> List<Puck> {
  var dice = random.new(u64(seed))
  heading = Vector.toward(dice.float() * 360.0) * 2500.0
  var pucks: List<Puck> = [gus(0.0, 340.0, heading.x, heading.y)]
  while pucks.size < Person.all.size {
    position = Vector.toward(dice.float() * 360.0) * (dice.float().sqrt() * 273.0)
    if pucks.all(puck => (puck.position - position).length() >= 54.0) {
      pucks.push(Puck { person: Person.all[pucks.size], position })
    }
  }

  pucks
}

// Whether the whole rim of a puck is on asphalt.
fn is_on_street(center: Vector) -> Bool {
  for step in 0..24 {
    rim = center + Vector.toward(F64(step) * 15.0) * 26.99
    if rim.length() > 300.0 and not (rim.x.abs() <= 90.0 and 0.0 < rim.y <= 420.0) { return false }
  }

  true
}

test "pucks never overlap or leave the street, and Grandma stays put" (seed: u32) {
  done = slide(crowd(seed))
  expect puck_of(done.resting, :grandma) == puck_of(crowd(seed), :grandma)
  for tick in 0..=ticks_per_slide by 10_000 {
    pucks = done.pucks_at(tick)
    for i, puck in pucks {
      expect is_on_street(puck.position)
      for other in pucks[..i] { expect (puck.position - other.position).length() > 53.99 }
    }
  }
}

test "two pucks collide only when they touch, and no energy is made or lost" (seed: u32) {
  done = slide(crowd(seed))
  for i, impact in done.impacts {
    pucks = done.frames[i + 1].pucks
    energy = pucks.sum(puck => puck.velocity.dot(puck.velocity))
    expect (energy.sqrt() * F64(ticks_per_slide)).is_near(2500.0, 0.001)
    :neighbor(other) = impact.obstacle else continue
    gap = puck_of(pucks, impact.person).position - puck_of(pucks, other).position
    expect gap.length().is_near(54.0, 0.01)
  }
}

test "the order in which the pucks are listed makes no difference" (seed: u32) {
  expect slide(crowd(seed)).impacts == slide(crowd(seed).reversed()).impacts
}
