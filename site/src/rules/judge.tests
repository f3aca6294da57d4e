fn turns(who: Person) -> Change { Change { time: 0, who, by: :gus, mood: :green } }

const ada_then_ben = Goal { order: [:ada, :ben], spared: [:cleo] }

test "the goal is met when its people turn in order, whoever else turns" {
  expect ada_then_ben.is_met_by([turns(:dev), turns(:ada), turns(:elsa), turns(:ben)])
}

test "half of the order is progress, and not a win" {
  expect ada_then_ben.judge([]) == Ruling { done: 0, slip: none }
  expect ada_then_ben.judge([turns(:ada)]) == Ruling { done: 1, slip: none }
  expect not ada_then_ben.is_met_by([turns(:ada)])
}

test "the first to turn out of order spoils it" {
  expect ada_then_ben.judge([turns(:ben), turns(:ada)]) == Ruling { done: 0, slip: turns(:ben) }
}

test "turning someone who should be spared spoils it, even after the order is complete" {
  changes = [turns(:ada), turns(:ben), turns(:cleo)]
  expect ada_then_ben.judge(changes) == Ruling { done: 2, slip: turns(:cleo) }
  expect not ada_then_ben.is_met_by(changes)
}

test "being tempted or cured doesn't count as turning" {
  tempted = Change { ..turns(:hank), mood: :tempted(:gus) }
  cured = Change { ..turns(:ada), by: :grandma, mood: :content }
  goal = Goal { order: [:ada, :hank] }
  expect goal.judge([tempted, turns(:ada), cured]) == Ruling { done: 1, slip: none }
}

test "a second turning has to be asked for" {
  changes = [turns(:ada), turns(:ben), turns(:ada)]
  expect not ada_then_ben.is_met_by(changes)
  expect Goal { order: [:ada, :ben, :ada] }.is_met_by(changes)
}
