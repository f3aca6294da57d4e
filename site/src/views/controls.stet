// The sliders and buttons for taking a shot.
import icons { Icon }

import ../game
import ../rules/aim { least_power }
import ./adopting { Adopting }

pub view Controls() {
  live shots_left = game.attempt.puzzle.shot_limit() - game.attempt.shots.size

  fn show_how() {
    game.show_how()
    Window.focus("shoot")
  }

  <div class="controls">
    <div class="sliders">
      <label for="direction">"Direction"</label>
      <input
        id="direction"
        type="range"
        min="-179.5"
        max="180"
        step="0.5"
        disabled={not game.can_aim}
        value={game.aim.degrees}
        on.input={game.set_aim(value, game.aim.power)}
      />
      <span class="figure">"{game.aim.degrees.to_fixed(1)}°"</span>
      <label for="power">"Power"</label>
      <input
        id="power"
        type="range"
        min={least_power}
        max="100"
        disabled={not game.can_aim}
        value={Int(game.aim.power)}
        on.input={game.set_aim(game.aim.degrees, value)}
      />
      <span class="figure">"{game.aim.power}%"</span>
    </div>
    <div class="buttons">
      <button id="shoot" class="primary" disabled={not game.can_aim} on.click={game.shoot()}>
        "Shoot"
      </button>
      <span class="shots-left">"{@shots_left.with_noun("shot", "shots")} left"</span>
      if game.visit is not :trial(_, _) {
        <button
          class="ghost icon"
          aria-label="Show me how"
          data-tip="Show me how"
          disabled={not game.can_aim}
          on.click={show_how()}
        >
          <Icon name={icons.lightbulb}/>
        </button>
      }
      <button
        class="ghost icon"
        aria-label="Take back"
        data-tip="Take back"
        disabled={game.attempt.shots.is_empty()}
        on.click={game.take_back()}
      >
        <Icon name={icons.undo_2}/>
      </button>
      <button
        class="ghost icon"
        aria-label="Start over"
        data-tip="Start over"
        disabled={game.attempt.shots.is_empty()}
        on.click={game.start_over()}
      >
        <Icon name={icons.rotate_ccw}/>
      </button>
    </div>
    <Adopting/>
  </div>
}
