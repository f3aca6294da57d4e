// What a shared puzzle's stars belong to: its places, goal and par, whatever its words or shots.
import json { Json }

import ./draft { Draft }
import ./layout { Place }
import ./people { Person }

// `places` and `is_spared` have an item for each person, so there's only one way to write them.
pub data Challenge is Json {
  places: List<Place?>,
  order: List<Person>,
  is_spared: List<Bool>,
  par: Int,
}

pub fn challenge_of(draft: Draft) -> Challenge {
  Challenge {
    places: Person.all.map(person => draft.layout.places.get(person)),
    order: draft.layout.order,
    is_spared: Person.all.map(person => draft.layout.spared.has(person)),
    par: draft.shots.size,
  }
}

pub proof fn only_places_goal_and_par_count(one: Draft, other: Draft) {
  claim (challenge_of(one) == challenge_of(other))
    == (one.layout == other.layout and one.shots.size == other.shots.size)

  prove every person: Person {
    challenge_of(one).places[Int(person)] == one.layout.places.get(person)
      and challenge_of(other).places[Int(person)] == other.layout.places.get(person)
      and challenge_of(one).is_spared[Int(person)] == one.layout.spared.has(person)
      and challenge_of(other).is_spared[Int(person)] == other.layout.spared.has(person)
  }

  if one.layout == other.layout {
    prove challenge_of(one).places == challenge_of(other).places
    prove challenge_of(one).is_spared == challenge_of(other).is_spared
  }
}
