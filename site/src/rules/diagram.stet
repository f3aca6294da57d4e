// Lays out the branching diagram of who passed what to whom.
//
// Each change has a row, and each person has a lane. Row 0 is the start, where Gus and Grandma
// stand.
import ./envy { Change }
import ./people { Person }

pub data Spot { row: Int, lane: Int }

// A line runs from `source`, which is whoever caused the change, to `spot`. `previous` is where the
// person who changed was last drawn, if they have been.
pub data Branch { change: Change, source: Spot, spot: Spot, previous: Spot? }

pub data Diagram { lanes: List<Person>, branches: List<Branch> }

pub fn diagram_of(changes: [Change]) -> Diagram {
  // There's one branch for each change, and no other, in the same order.
  claim result.branches.map(branch => branch.change) == changes

  // Each runs downward, from the lane of whoever caused it to the lane of whoever changed.
  claim every index, branch in result.branches {
    0 <= branch.source.row < branch.spot.row
      and branch.spot.row == index + 1
      and result.lanes.get(branch.spot.lane) == branch.change.who
      and result.lanes.get(branch.source.lane) == branch.change.by
  }

  // It starts at the top, or else at a change to whoever caused it.
  claim every branch in result.branches {
    branch.source.row == 0 or changes[branch.source.row - 1].who == branch.change.by
  }

  lanes = lanes_for(changes)
  Diagram {
    lanes,
    branches: List.filled_by(changes.size, index => branch_at(index, changes, lanes)),
  }
}

// People get lanes as they come into the story, so the diagram only ever grows to the right.
fn lanes_for(changes: [Change]) -> List<Person> {
  var lanes: List<Person> = [:gus]
  for change in changes {
    if not lanes.has(change.by) { lanes.push(change.by) }
    if not lanes.has(change.who) { lanes.push(change.who) }
  }

  lanes
}

fn branch_at(index: Int, changes: [Change], lanes: [Person]) -> Branch {
  change = changes[index]
  before = latest_spot(change.who, changes[..index], lanes)
  Branch {
    change,
    source: latest_spot(change.by, changes[..index], lanes),
    spot: Spot { row: index + 1, lane: before.lane },
    previous: if before.row > 0 or change.who == :gus { before } else { none },
  }
}

fn latest_spot(person: Person, changes: [Change], lanes: [Person]) -> Spot {
  Spot {
    row: (changes.find_last_where(change => change.who == person) else -1) + 1,
    lane: lanes.find(person) else panic("{person.title} has no lane"),
  }
}
