test "a branch starts where its giver last changed" {
  diagram = diagram_of([
    Change { time: 1, who: :ada, by: :gus, mood: :green },
    Change { time: 2, who: :gus, by: :grandma, mood: :content },
    Change { time: 3, who: :gus, by: :ada, mood: :green },
    Change { time: 4, who: :ben, by: :gus, mood: :green },
  ])

  expect diagram.lanes == [:gus, :ada, :grandma, :ben]
  expect diagram.branches.map(branch => (branch.source.row, branch.source.lane, branch.spot.lane))
    == [(0, 0, 1), (0, 2, 0), (1, 1, 0), (3, 0, 3)]
  expect diagram.branches.map(branch => branch.previous?.row) == [none, 0, 2, none]
}

test "with no changes there's only Gus" {
  expect diagram_of([]) == Diagram { lanes: [:gus], branches: [] }
}
