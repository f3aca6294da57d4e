import json { Json }

import ./vector { Vector }

pub const least_power = 5

// How far Gus slides for each point of power, if he hits nobody.
const distance_per_power = 16.0

pub type Power = Int where least_power <= it <= 100

// Aims come in half degrees and whole percents, so that a good shot can be repeated exactly.
pub type Aim { pub readonly degrees: F64, pub readonly power: Power }

// `degrees` are clockwise from straight up, and are wrapped to be above -180 and at most 180.
pub fn Aim.new(degrees: F64, power: Int) -> Aim {
  Aim {
    degrees: 180.0 - (360.0 - (degrees * 2.0).round()).floor_mod(720.0) / 2.0,
    power: power.clamp(least_power, 100),
  }
}

pub fn Aim.heading(self) -> Vector { Vector.toward(@degrees) }
pub fn Aim.journey(self) -> Vector { @heading() * (F64(@power) * distance_per_power) }

// An aim in whole numbers, as links and saved puzzles have it.
pub data SavedAim is Json { half_degrees: Int where -360 < it <= 360, power: Power }

pub fn Aim.saved(self) -> SavedAim {
  half_degrees = (@degrees * 2.0).to_int() else panic("an aim has no direction")
  SavedAim { half_degrees, power: @power }
}

pub fn SavedAim.aim(self) -> Aim { Aim(F64(@half_degrees) / 2.0, @power) }

expect Aim(12.3, 50).degrees == 12.5 and Aim(12.2, 50).degrees == 12.0
expect Aim(180.5, 101) == Aim(-179.5, 100)
expect Aim(-180.0, 0) == Aim(180.0, 5)

test "every aim that the sliders give is kept as it is" {
  for half_degrees in -359..=360 {
    expect Aim(F64(half_degrees) / 2.0, 50).degrees == F64(half_degrees) / 2.0
  }
}

test "every aim comes back from being saved" {
  power = each(5, 100)
  for half_degrees in -720..=720 {
    aim = Aim(F64(half_degrees) / 2.0, power)
    expect aim.saved().aim() == aim
  }
}
