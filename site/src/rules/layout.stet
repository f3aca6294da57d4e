// Who stands where in a puzzle that a player builds, and what's asked of them.
import json { Json }

import ./judge { Goal }
import ./people { Person }
import ./physics { Puck }
import ./puzzle { stand }
import ./vector { Vector }

pub const reach = 270
pub const least_gap = 56
pub const most_entries = 8

// Across and down from the middle of the circle.
pub data Place is Json { x: i16, y: i16 }

const middle = Place { x: 0, y: 0 }
pub const gus_place = Place { x: 0, y: 300 }

pub fn Place.vector(self) -> Vector { Vector { x: F64(@x), y: F64(@y) } }

fn Place.distance_squared(self, other: Place) -> Int {
  (across, down) = (Int(@x) - other.x, Int(@y) - other.y)
  across * across + down * down
}

pub type Refusal =
  | not_whole
  | too_far
  | too_close(to: Person)
  | gus_stays
  | absent(Person)
  | grandma_listed
  | in_order(Person)
  | spared(Person)
  | goal_full
  | title_too_long
  | story_too_long

pub fn read_place(across: Str, down: Str) -> Place {
  x = across.trim().to_int() else fail Refusal.not_whole
  y = down.trim().to_int() else fail Refusal.not_whole
  place_at(x, y)
}

pub fn place_near(spot: Vector) -> Place {
  x = spot.x.round().to_int() else fail Refusal.too_far
  y = spot.y.round().to_int() else fail Refusal.too_far
  place_at(x, y)
}

fn place_at(x: Int, y: Int) -> Place {
  Place { x: i16.of(x) else fail Refusal.too_far, y: i16.of(y) else fail Refusal.too_far }
}

// `places` has everyone but Gus. It makes no difference who was added or spared first, so two
// layouts are equal just when their places and goals are. Reading one from a link or from storage
// tests these claims.
pub type Layout {
  pub readonly places: Map<Person, Place>,
  pub readonly order: List<Person>,
  pub readonly spared: Set<Person>,
}
  claim every person, place in @places { person != :gus and is_on_street(place) }
  // allow(slow-guard): there are only nine people.
  claim every person, place in @places {
    every other, taken in @places { person == other or are_apart(place, taken) }
  }
  claim @order.size + @spared.size <= 8
  claim every person in @order { can_be_listed(person, @places) and not @spared.has(person) }
  claim every person in @spared { can_be_listed(person, @places) }

pub Layout is Json

spec fn is_on_street(place: Place) -> Bool {
  Int(place.x) * place.x + Int(place.y) * place.y <= 270 * 270
    and are_apart(place, Place { x: 0, y: 300 })
}

spec fn are_apart(one: Place, other: Place) -> Bool {
  (Int(one.x) - other.x) * (Int(one.x) - other.x) + (Int(one.y) - other.y) * (Int(one.y) - other.y)
    >= 56 * 56
}

spec fn can_be_listed(person: Person, places: Map<Person, Place>) -> Bool {
  person != :grandma and (person == :gus or places.has(person))
}

pub fn Layout.new() -> Layout { Layout { places: Map(), order: [], spared: Set() } }

pub fn Layout.place_of(self, person: Person) -> Place? {
  if person == :gus { gus_place } else { @places.get(person) }
}

// Everyone on the street, by house number.
pub fn Layout.pucks(self) -> List<Puck> {
  claim every person: Person {
    (any puck in result { puck.person == person }) == (person == :gus or @places.has(person))
  }

  claim every puck in result {
    place = @places.get(puck.person) else Place { x: 0, y: 300 }
    identical(puck, stand(puck.person, F64(place.x), F64(place.y)))
  }

  Person.all.map(person => @puck_for(person)).filter_map(puck => puck)
}

pub fn Layout.puck_for(self, person: Person) -> Puck? {
  place = try @place_of(person)
  stand(person, F64(place.x), F64(place.y))
}

pub fn Layout.goal(self) -> Goal {
  claim result.order == @order
  claim every person: Person { result.spared.has(person) == @spared.has(person) }

  Goal { order: @order, spared: Person.all.filter(person => @spared.has(person)) }
}

pub type Edit =
  | put(Person, Place)
  | remove(Person)
  | add_to_order(Person)
  | drop_from_order(position: Int)
  | reorder(from: Int, to: Int)
  | spare(Person)
  | stop_sparing(Person)

pub fn Layout.apply(edit self, change: Edit) {
  claim if fails { identical(self, old self) }

  match change {
    :put(person, place) => @put(person, place)
    :remove(person) => @remove(person)
    :add_to_order(person) => @add_to_order(person)
    :drop_from_order(position) => _ = @order.remove(position)
    :reorder(from, to) => {
      person = @order.remove(from)
      @order.insert(to, person)
    }
    :spare(person) => @spare(person)
    :stop_sparing(person) => _ = @spared.swap_remove(person)
  }
}

// Adds someone, or moves them.
fn Layout.put(edit self, person: Person, place: Place) {
  spec has_room = every other, taken in old @places { other == person or are_apart(place, taken) }
  claim succeeds == (person != :gus and is_on_street(place) and has_room)
  claim if fails { identical(self, old self) } else { @places.get(person) == place }
  claim every other: Person {
    other == person or @places.get(other) == old @places.get(other)
  }

  claim @order == old @order and identical(@spared, old @spared)

  if person == :gus { fail Refusal.gus_stays }
  if place.distance_squared(middle) > reach * reach { fail Refusal.too_far }
  if place.distance_squared(gus_place) < least_gap * least_gap { fail Refusal.too_close(:gus) }
  for other, taken in @places {
    if other != person and place.distance_squared(taken) < least_gap * least_gap {
      fail Refusal.too_close(other)
    }
  }

  @places[person] = place
}

fn Layout.remove(edit self, person: Person) {
  claim fails == (person == :gus)
  claim if fails { identical(self, old self) }
  claim if succeeds { not @places.has(person) and not @spared.has(person) }
  claim if succeeds { @order == (old @order).filter(other => other != person) }
  claim every other: Person {
    other == person
      or (@places.get(other) == old @places.get(other)
        and @spared.has(other) == old @spared.has(other))
  }

  if person == :gus { fail Refusal.gus_stays }
  @order.retain(other => other != person)
  _ = @spared.swap_remove(person)
  _ = @places.swap_remove(person)
}

fn Layout.add_to_order(edit self, person: Person) {
  claim succeeds == (old @has_entry_for(person) and not old @spared.has(person))
  claim if fails { identical(self, old self) }
  claim if succeeds { @order == old @order + [person] }
  claim identical(@places, old @places) and identical(@spared, old @spared)

  if @spared.has(person) { fail Refusal.spared(person) }
  @check_entry(person)
  @order.push(person)
}

// The same street with a whole new order. Those who are in it are no longer spared.
pub fn Layout.with_order(self, order: [Person]) -> Layout {
  spec still_spared = @spared.count(person => not order.has(person))
  spec can_all_be_listed = every person in order { can_be_listed(person, @places) }
  claim succeeds == (can_all_be_listed and order.size + still_spared <= 8)
  claim if succeeds { result.order == order and identical(result.places, @places) }
  claim if succeeds {
    every person: Person {
      result.spared.has(person) == (@spared.has(person) and not order.has(person))
    }
  }

  spared = @spared.filter(person => not order.has(person))
  var changed = Layout { places: @places, order: [], spared }
  spec start = changed
  prove start.spared.size == still_spared
  for at, person in order {
    invariant changed.order == order[..at]
    invariant identical(changed.places, @places) and identical(changed.spared, start.spared)

    changed.add_to_order(person)
  }

  changed
}

fn Layout.spare(edit self, person: Person) {
  claim succeeds
    == (old @spared.has(person) or (old @has_entry_for(person) and not old @order.has(person)))
  claim if fails { identical(self, old self) }
  claim if succeeds {
    every other: Person {
      @spared.has(other) == (other == person or old @spared.has(other))
    }
  }

  claim identical(@places, old @places) and @order == old @order

  if @spared.has(person) { return }
  if @order.has(person) { fail Refusal.in_order(person) }
  @check_entry(person)
  @spared.add(person)
}

spec fn Layout.has_entry_for(self, person: Person) -> Bool {
  can_be_listed(person, @places) and @order.size + @spared.size < 8
}

fn Layout.check_entry(self, person: Person) {
  if person == :grandma { fail Refusal.grandma_listed }
  if @place_of(person) is none { fail Refusal.absent(person) }
  if @order.size + @spared.size >= most_entries { fail Refusal.goal_full }
}
