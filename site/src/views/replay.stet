// Watching an attempt again, or winding through it by hand.
import icons { Icon }

import ../game
import ../rules/physics { ticks_per_slide }

const notches_per_shot = 100
const ticks_per_notch: Int = ticks_per_slide / notches_per_shot

pub view Replay() {
  <button
    class="ghost icon small"
    aria-label={if game.replay.running { "Pause" } else { "Replay" }}
    disabled={not game.can_review}
    on.click={if game.replay.running { game.seek(game.now) } else { game.replay() }}
  >
    <Icon name={if game.replay.running { icons.pause } else { icons.play }}/>
  </button>
  <input
    type="range"
    aria-label="Wind through the shots"
    min="0"
    max={max(game.attempt.shots.size, 1) * notches_per_shot}
    disabled={not game.can_review}
    value={game.now / ticks_per_notch}
    on.input={game.seek(value * ticks_per_notch)}
  />
}
