// The game's sounds, which are all short notes.
import storage

import ./rules/attempt { Attempt }
import ./speaker { Speaker }

live muted = storage.slot("green-with-envy-muted", false)
pub live is_on = not @muted.value

// Each turning is a step higher up this scale than the last.
const scale: List<F64> = [392.0, 440.0, 523.3, 587.3, 659.3, 784.0, 880.0, 1046.5]

pub fn toggle() { @muted.set(@is_on) }

pub fn strike() { note(140.0, 0.12, 0.35) }

pub fn fanfare() {
  for i, frequency in [523.3, 659.3, 784.0, 1046.5] {
    note(frequency, 0.6, 0.14, delay: F64(i) * 0.11)
  }
}

// Plays whatever happens from one moment of an attempt until just before another.
pub fn play_between(attempt: Attempt, from: Int, to: Int) {
  if attempt.history.bumps.any(bump => from <= bump.time < to) { note(1300.0, 0.04, 0.2) }
  var turnings = 0
  for change in attempt.changes_before(to) {
    if change.mood == :green { turnings += 1 }
    if change.time < from { continue }
    match change.mood {
      :green => note(scale[min(turnings, scale.size) - 1], 0.5, 0.18)
      :tempted(_) => note(233.1, 0.3, 0.2)
      :content => {
        note(1174.7, 0.7, 0.1)
        note(880.0, 0.9, 0.1, delay: 0.14)
      }
    }
  }
}

fn note(frequency: F64, seconds: F64, loudness: F64, delay: F64 = 0.0) {
  if not @is_on { return }
  Speaker.play(frequency, seconds, loudness, delay)
}
