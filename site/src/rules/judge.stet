// Judges a puzzle from the list of changes, and from nothing else.
import ./envy { Change }
import ./people { Person }

// The people in `order` have to turn green in exactly that order, and those in `spared` mustn't
// turn at all. Anyone else may do as they like. Someone who is listed twice has to be cured in
// between.
pub data Goal { order: List<Person>, spared: List<Person> = [] }
  where spared.all(person => not order.has(person))

// `done` counts the places in the order that were filled. `slip` is the change that spoiled it.
pub data Ruling { done: Int, slip: Change? }

// Whether a change is a turning that this goal cares about.
pub fn Goal.watches(self, change: Change) -> Bool {
  claim result == (change.mood == :green and (@order + @spared).has(change.who))

  change.mood == :green and (@order.has(change.who) or @spared.has(change.who))
}

pub fn Goal.judge(self, changes: [Change]) -> Ruling {
  spec turnings = changes.filter(change => @watches(change))
  claim 0 <= result.done <= min(turnings.size, @order.size)
  claim every place in 0..result.done { turnings[place].who == @order[place] }
  claim result.slip == turnings.get(result.done)
  claim if result.slip is some(slip) { @order.get(result.done) != slip.who }

  watched = changes.filter(change => @watches(change))
  for place, change in watched {
    if @order.get(place) != change.who { return Ruling { done: place, slip: change } }
  }

  Ruling { done: watched.size, slip: none }
}

pub fn Goal.is_met_by(self, changes: [Change]) -> Bool {
  claim result == (changes.filter(change => @watches(change)).map(change => change.who) == @order)

  // Nobody wins without turning everyone who was asked for, or after turning someone to be spared.
  claim if result {
    every person in @order {
      any change in changes { change.who == person and change.mood == :green }
    }
  }

  claim if result {
    every change in changes { change.mood != :green or not @spared.has(change.who) }
  }

  ruling = @judge(changes)
  ruling.slip is none and ruling.done == @order.size
}
