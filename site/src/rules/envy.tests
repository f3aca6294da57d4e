// The changes that these pairs make, when they touch one after another.
fn changes_from(pairs: [(Person, Person)]) -> List<(Person, Mood, Person)> {
  var history = History()
  for time, (first, second) in pairs { history.record(Bump { time, first, second }) }
  history.changes.map(change => (change.who, change.mood, change.by))
}

test "envy passes along a chain, whichever puck is named first" {
  expect changes_from([(:gus, :ada), (:ben, :ada)]) == [(:ada, :green, :gus), (:ben, :green, :ada)]
}

test "a bump between two contented or two green pucks changes nothing" {
  expect changes_from([(:ada, :ben), (:gus, :ada), (:ada, :gus)]) == [(:ada, :green, :gus)]
}

test "the same green puck can't turn a stubborn neighbor, however often it tries" {
  expect changes_from([(:gus, :hank), (:hank, :gus), (:gus, :hank)])
    == [(:hank, :tempted(:gus), :gus)]
}

test "two different green pucks turn a stubborn neighbor" {
  expect changes_from([(:gus, :hank), (:gus, :ada), (:ada, :hank)])
    == [(:hank, :tempted(:gus), :gus), (:ada, :green, :gus), (:hank, :green, :ada)]
}

test "a tempted neighbor passes nothing on" {
  expect changes_from([(:gus, :hank), (:hank, :ada), (:hank, :iris)]).size == 1
}

test "Grandma cures even Gus, who can then catch it back" {
  expect changes_from([(:gus, :ada), (:gus, :grandma), (:gus, :ben), (:gus, :ada)])
    == [(:ada, :green, :gus), (:gus, :content, :grandma), (:gus, :green, :ada)]
}

test "Grandma makes a tempted neighbor start over" {
  changes = changes_from([(:gus, :ada), (:gus, :iris), (:grandma, :iris), (:ada, :iris)])
  expect changes[2..] == [(:iris, :content, :grandma), (:iris, :tempted(:ada), :ada)]
}

test "Grandma has nothing to cure in someone who is content" {
  expect changes_from([(:ada, :grandma)]).is_empty()
}

test "the list agrees with a plain model that keeps a set of contacts for each puck" (
  pairs: List<(Person, Person)>,
) {
  var history = History(), green = Set.of([Person.gus]), contacts = Map<Person, Set<Person>>()
  for time, (first, second) in pairs {
    history.record(Bump { time, first, second })
    was_green = copy green
    for (person, other) in [(first, second), (second, first)] {
      if other == :grandma {
        green.swap_remove(person)
        contacts[person] = Set<Person>()
      } else if was_green.has(other) and person != :grandma {
        edit seen = contacts.get_or_insert(person, Set<Person>())
        seen.add(other)
        if seen.size >= (if person is :hank | :iris { 2 } else { 1 }) { green.add(person) }
      }
    }

    for person in Person.all {
      expect (mood_after(history.changes, person) == :green) == green.has(person)
    }
  }
}
