// Makes up puzzles. It scatters some neighbors, tries a fan of shots, and asks for the longest
// chain that one of them sets off. A number always gives the same street, so a street can be
// shared.
import random { Rng }

import ./aim { Aim }
import ./attempt { played }
import ./judge { Goal }
import ./people { Person }
import ./physics { Puck }
import ./puzzle { Puzzle, free_play, gus_at_the_mouth, stand }
import ./vector { Vector }

pub const street_count = 500
pub type StreetNumber = Int where 1 <= it <= street_count

const first_names: List<Text> = [
  "Juniper", "Clover", "Privet", "Foxglove", "Hawthorn", "Fescue", "Laurel",
]

const last_names: List<Text> = ["Close", "Court", "Circle", "End", "Place"]

// A chain is only asked for if this many aims in a row, half a degree apart, all set it off.
const least_leeway = 5

data Chain { order: List<Person>, aim: Aim }

pub fn street(number: StreetNumber) -> Puzzle {
  var dice = random.new(number)
  loop {
    pucks = scatter(cast(edit dice), edit dice)
    chain = chains_in(pucks).max_by(chain => chain.order.size) else continue
    return Puzzle {
      title: "{first_names[number % first_names.size]} {last_names[number % last_names.size]}",
      story: "Gus has taken his mower to a new street. It can be done in one shot.",
      pucks,
      goal: Goal { order: chain.order, spared: someone_left_out(pucks, chain.order) },
      solution: [chain.aim],
    }
  }
}

fn cast(edit dice: Rng) -> List<Person> {
  var others = Person.all.filter(person => person != :gus)
  dice.shuffle(edit others)
  others[..5 + dice.below(2)]
}

fn scatter(people: [Person], edit dice: Rng) -> List<Puck> {
  var pucks: List<Puck> = [gus_at_the_mouth]
  while pucks.size <= people.size {
    spot = Vector.toward(dice.float() * 360.0) * (dice.float().sqrt() * 220.0)
    if pucks.all(puck => (puck.position - spot).length() > 100.0) {
      pucks.push(stand(people[pucks.size - 1], spot.x.round(), spot.y.round()))
    }
  }

  pucks
}

// The chains of three to five turnings that a steady hand could set off.
fn chains_in(pucks: [Puck]) -> List<Chain> {
  puzzle = free_play(pucks)
  var chains = List<Chain>()
  for power in [50, 75] {
    var previous = List<Person>(), streak = 0
    for half_degrees in -90..=90 {
      order = played(puzzle, [Aim(F64(half_degrees) / 2.0, power)]).chain()
      streak = if order == previous { streak + 1 } else { 1 }
      if streak == least_leeway and 3 <= order.size <= 5 {
        chains.push(Chain { order, aim: Aim(F64(half_degrees - least_leeway / 2) / 2.0, power) })
      }

      previous = order
    }
  }

  chains
}

fn someone_left_out(pucks: [Puck], order: [Person]) -> List<Person> {
  others = pucks.map(puck => puck.person).filter(person => person.temper == :impressionable)
  if others.first_where(person => person != :gus and not order.has(person)) is some(person) {
    [person]
  } else {
    []
  }
}
