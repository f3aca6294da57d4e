import ./aim { Aim }
import ./judge { Goal }
import ./people { Person }
import ./physics { Puck }
import ./vector { Vector }

// `solution` is a known way to do it, and is empty if there's none to give.
pub data Puzzle { title: Text, story: Text, pucks: List<Puck>, goal: Goal, solution: List<Aim> }

const spare_shots = 2
pub const trial_shots = 4

// The number of shots in the solution. Without one, a puzzle has no par, and so gives no stars.
pub fn Puzzle.par(self) -> Int? {
  if @solution.is_empty() { none } else { @solution.size }
}

pub fn Puzzle.shot_limit(self) -> Int {
  claim result == (if @solution.size == 0 { 4 } else { @solution.size + 2 })

  if @par() is some(par) { par + spare_shots } else { trial_shots }
}

pub fn Puzzle.has(self, person: Person) -> Bool { @pucks.any(puck => puck.person == person) }

// A puzzle for seeing what shots do. An empty goal would be met before the first shot, so this asks
// for Grandma, who never turns. Then no turning can win it or spoil it.
pub fn free_play(pucks: [Puck]) -> Puzzle {
  Puzzle { title: "", story: "", pucks, goal: Goal { order: [:grandma] }, solution: [] }
}

// A puck that stands still.
pub fn stand(person: Person, x: F64, y: F64) -> Puck { Puck { person, position: Vector { x, y } } }

pub const gus_at_the_mouth: Puck = stand(:gus, 0.0, 300.0)
