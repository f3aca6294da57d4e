test "every street can be solved in one shot, with a degree to spare either way" {
  set_time_limit(120s)
  for number in 1..=street_count {
    puzzle = street(number)
    expect 3 <= puzzle.goal.order.size <= 5 and puzzle.par() == 1
    aim = puzzle.solution[0]
    for error in [-1.0, 0.0, 1.0] {
      expect played(puzzle, [Aim(aim.degrees + error, aim.power)]).stars() == 3
    }
  }
}

test "a street depends on its number alone" {
  expect street(7) == street(7) and street(7).pucks != street(8).pucks
}
