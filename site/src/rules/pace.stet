// How a slide's ticks are spread over real time, so that the pucks are seen to slow down and stop.
import ./aim { Aim }
import ./physics { ticks_per_slide }

// A harder shot takes longer to run out.
pub fn milliseconds_for(aim: Aim) -> F64 { 900.0 + 26.0 * F64(aim.power) }

// The tick that's reached when this share of the time has gone.
pub fn tick_at(share: F64) -> Int {
  left = max(1.0 - share, 0.0)
  ((1.0 - left * left) * F64(ticks_per_slide)).to_int_clamped(0, ticks_per_slide)
}

// The inverse of `tick_at`.
pub fn share_at(tick: Int) -> F64 { 1.0 - (1.0 - F64(tick) / F64(ticks_per_slide)).sqrt() }

expect share_at(750_000) == 0.5

expect [tick_at(0.0), tick_at(0.5), tick_at(1.0), tick_at(1.5)]
  == [0, 750_000, 1_000_000, 1_000_000]
