import ./envy { Bump, History }

test "a branch starts where its giver last changed" {
  diagram = diagram_of([
    Change { time: 1, who: :ada, by: :gus, mood: :green },
    Change { time: 2, who: :gus, by: :grandma, mood: :content },
    Change { time: 3, who: :gus, by: :ada, mood: :green },
    Change { time: 4, who: :ben, by: :gus, mood: :green },
  ])

  expect diagram.lanes == [:gus, :ada, :grandma, :ben]
  expect diagram.branches.map(branch => (branch.source.row, branch.source.lane, branch.spot.lane))
    == [(0, 0, 1), (0, 2, 0), (1, 1, 0), (3, 0, 3)]
  expect diagram.branches.map(branch => branch.previous?.row) == [none, 0, 2, none]
}

test "with no changes there's only Gus" {
  expect diagram_of([]) == Diagram { lanes: [:gus], branches: [] }
}

test "a growing diagram keeps what's drawn, and no branch starts from an empty spot" (
  pairs: List<(Person, Person)>,
) {
  var history = History()
  for time, (first, second) in pairs {
    before = diagram_of(history.changes)
    history.record(Bump { time, first, second })
    after = diagram_of(history.changes)
    expect after.lanes.starts_with(before.lanes) and after.branches.starts_with(before.branches)
  }

  // Only Gus and Grandma are drawn in the top row.
  expect diagram_of(history.changes).branches
    .all(branch => branch.source.row > 0 or branch.change.by is :gus | :grandma)
}
