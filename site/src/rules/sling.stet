// Aiming by dragging: the player pulls back, and the shot goes the opposite way.
import ./aim { Aim, least_power }
import ./street { puck_radius }
import ./vector { Vector }

pub data Sling { anchor: Vector, hand: Vector }

// Letting go this close to the anchor calls the shot off. It's wider than a puck, so that a click
// on Gus isn't a shot.
const slack = 36.0
const stretch_per_power = 1.2

// A drag can begin anywhere, since Gus may be too near the edge of the screen to pull back from.
// One that begins on him is measured from his middle.
pub fn Sling.new(hand: Vector, gus: Vector) -> Sling {
  Sling { anchor: if (hand - gus).length() <= puck_radius { gus } else { hand }, hand }
}

pub fn Sling.aim(self) -> Aim? {
  pull = @anchor - @hand
  if pull.length() < slack { return none }
  Aim(
    pull.bearing(),
    least_power + ((pull.length() - slack) / stretch_per_power).to_int_clamped(0, 100),
  )
}
