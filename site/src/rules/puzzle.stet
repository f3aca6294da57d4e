import ./aim { Aim }
import ./judge { Goal }
import ./people { Person }
import ./physics { Puck }
import ./vector { Vector }

// `solution` is a known way to do it, and the number of shots in it is the par. A puzzle that its
// maker is trying out has none, and so has no par, hint or stars.
pub data Puzzle { title: Text, story: Text, pucks: List<Puck>, goal: Goal, solution: List<Aim> }

const spare_shots = 2
pub const trial_shots = 4

pub fn Puzzle.is_trial(self) -> Bool { @solution.is_empty() }
pub fn Puzzle.par(self) -> Int { @solution.size }

pub fn Puzzle.shot_limit(self) -> Int {
  claim result == (if @solution.size == 0 { 4 } else { @solution.size + 2 })

  if @is_trial() { trial_shots } else { @par() + spare_shots }
}

pub fn Puzzle.has(self, person: Person) -> Bool { @pucks.any(puck => puck.person == person) }

// A puck that stands still.
pub fn stand(person: Person, x: F64, y: F64) -> Puck { Puck { person, position: Vector { x, y } } }

pub const gus_at_the_mouth: Puck = stand(:gus, 0.0, 300.0)
