// Lays out the branching diagram of who passed what to whom.
//
// Each change has a row, and each person has a lane. Row 0 is the start, where Gus and Grandma
// stand.
import ./envy { Change }
import ./people { Person }

pub data Spot { row: Int, lane: Int }

// A line runs from `source`, which is whoever caused the change, to `spot`. `previous` is where the
// person who changed was last drawn, if they have been.
pub data Branch { change: Change, source: Spot, spot: Spot, previous: Spot? }

pub data Diagram { lanes: List<Person>, branches: List<Branch> }

pub fn diagram_of(changes: [Change]) -> Diagram {
  // There's one branch for each change, and no other, in the same order.
  claim result.branches.map(branch => branch.change) == changes

  // Each runs downward, from the lane of whoever caused it to the lane of whoever changed.
  claim every index, branch in result.branches {
    0 <= branch.source.row < branch.spot.row
      and branch.spot.row == index + 1
      and result.lanes.get(branch.spot.lane) == branch.change.who
      and result.lanes.get(branch.source.lane) == branch.change.by
  }

  // It starts at the latest change to whoever caused it, and at the top only if there's been none.
  claim every index, branch in result.branches {
    is_latest_row(branch.source.row, branch.change.by, changes[..index])
  }

  // A thread joins it to where the same person was last drawn. Gus is drawn from the start.
  claim every index, branch in result.branches {
    who = branch.change.who
    match branch.previous {
      some(spot) => spot.lane == branch.spot.lane and is_latest_row(spot.row, who, changes[..index])
      none => who != :gus and is_latest_row(0, who, changes[..index])
    }
  }

  claim every branch in result.branches {
    if branch.previous is some(spot) { spot.row > 0 or branch.change.who == :gus }
  }

  // Gus has the first lane. Nobody has two, or has one without taking part in a change.
  claim result.lanes.first() == :gus
  claim every lane, person in result.lanes { not result.lanes[..lane].has(person) }
  claim every person in result.lanes {
    person == :gus or any change in changes { change.who == person or change.by == person }
  }

  lanes = lanes_for(changes)
  Diagram {
    lanes,
    branches: List.filled_by(changes.size, index => branch_at(index, changes, lanes)),
  }
}

// Whether `row` has the last of these changes to `person`, or is the top row if there's none.
spec fn is_latest_row(row: Int, person: Person, changes: [Change]) -> Bool {
  0 <= row <= changes.size
    and (row == 0 or changes[row - 1].who == person)
    and every later in changes[row..] { later.who != person }
}

// People get lanes as they come into the story, so the diagram only ever grows to the right.
fn lanes_for(changes: [Change]) -> List<Person> {
  var lanes: List<Person> = [:gus]
  for change in changes {
    if not lanes.has(change.by) { lanes.push(change.by) }
    if not lanes.has(change.who) { lanes.push(change.who) }
  }

  lanes
}

fn branch_at(index: Int, changes: [Change], lanes: [Person]) -> Branch {
  change = changes[index]
  before = latest_spot(change.who, changes[..index], lanes)
  Branch {
    change,
    source: latest_spot(change.by, changes[..index], lanes),
    spot: Spot { row: index + 1, lane: before.lane },
    previous: if before.row > 0 or change.who == :gus { before } else { none },
  }
}

fn latest_spot(person: Person, changes: [Change], lanes: [Person]) -> Spot {
  Spot {
    row: (changes.find_last_where(change => change.who == person) else -1) + 1,
    lane: lanes.find(person) else panic("{person.title} has no lane"),
  }
}
