// The shape of the cul-de-sac: a turning circle, and a stub of road that's closed by a barrier.
// Each time here is how long a puck takes to reach something, in the units of its velocity.
import ./vector { Vector }

pub const puck_radius = 27.0
pub const circle_radius = 300.0
pub const road_half_width = 90.0
pub const road_end = 420.0

// How far down the road meets the circle.
pub const mouth: F64 = (circle_radius * circle_radius - road_half_width * road_half_width).sqrt()

pub type Wall = bend | left_corner | right_corner | left_curb | right_curb | barrier

// When a point that starts at `offset` from something will come within `reach` of it. It misses
// unless its path goes more than `margin` inside that.
pub fn time_to_meet(offset: Vector, velocity: Vector, reach: F64, margin: F64 = 0.0) -> F64? {
  closing = -offset.dot(velocity)
  if closing <= 0.0 { return none }
  gap = offset.dot(offset) - reach * reach
  discriminant = closing * closing - velocity.dot(velocity) * gap

  // The discriminant is speed² × (reach² − closest²), where `closest` is how near the path comes.
  if discriminant <= velocity.dot(velocity) * margin * (2.0 * reach - margin) { return none }
  gap / (closing + discriminant.sqrt())
}

pub fn Wall.time_to_hit(self, position: Vector, velocity: Vector) -> F64? {
  match self {
    :bend => time_to_bend(position, velocity)
    :left_corner => time_to_meet(position - corner(-1.0), velocity, puck_radius)
    :right_corner => time_to_meet(position - corner(1.0), velocity, puck_radius)
    :left_curb => time_to_curb(-1.0, position, velocity)
    :right_curb => time_to_curb(1.0, position, velocity)
    :barrier => time_to_line(road_end - puck_radius - position.y, velocity.y)
  }
}

// The velocity of a puck that has just bounced off this wall.
pub fn Wall.rebound(self, position: Vector, velocity: Vector) -> Vector {
  normal = match self {
    :bend => position
    :left_corner => position - corner(-1.0)
    :right_corner => position - corner(1.0)
    :left_curb | :right_curb => Vector { x: 1.0 }
    :barrier => Vector { y: 1.0 }
  }

  velocity - velocity.along(normal) * 2.0
}

// `side` is -1 for the left of the road, and 1 for the right.
fn corner(side: F64) -> Vector { Vector { x: side * road_half_width, y: mouth } }

fn time_to_line(distance: F64, speed: F64) -> F64? {
  if speed > 0.0 { distance / speed } else { none }
}

// Rounding can leave a puck a hair past a wall, which gives a time that's just below zero.
fn is_ahead(time: F64) -> Bool { time > -1.0 }

fn time_to_curb(side: F64, position: Vector, velocity: Vector) -> F64? {
  time = try time_to_line(road_half_width - puck_radius - side * position.x, side * velocity.x)
  if is_ahead(time) and position.y + velocity.y * time >= mouth { time } else { none }
}

fn time_to_bend(position: Vector, velocity: Vector) -> F64? {
  reach = circle_radius - puck_radius
  outward = position.dot(velocity)
  speed_squared = velocity.dot(velocity)
  discriminant = outward * outward - speed_squared * (position.dot(position) - reach * reach)
  if discriminant <= 0.0 { return none }
  time = (discriminant.sqrt() - outward) / speed_squared
  touched = (position + velocity * time) * (circle_radius / reach)
  if is_ahead(time) and touched.y <= mouth { time } else { none }
}
