// Playing from the keyboard.
import page
import widgets/shortcuts { Command }

import ./game
import ./views/aiming
import ./views/arranging

pub type Key = turn(degrees: F64) | power(by: Int) | shoot | call_off | take_back | start_over

pub const commands: List<Command<Key>> = [
  Command { id: :turn(-0.5), label: "Aim left", keys: "left" },
  Command { id: :turn(0.5), label: "Aim right", keys: "right" },
  Command { id: :turn(-5.0), label: "Aim far left", keys: "shift+left" },
  Command { id: :turn(5.0), label: "Aim far right", keys: "shift+right" },
  Command { id: :power(1), label: "More power", keys: "up" },
  Command { id: :power(-1), label: "Less power", keys: "down" },
  Command { id: :shoot, label: "Shoot", keys: "space" },
  Command { id: :call_off, label: "Call off a drag", keys: "escape" },
  Command { id: :take_back, label: "Take back", keys: "z" },
  Command { id: :start_over, label: "Start over", keys: "r" },
]

var listener = shortcuts.Listener()

pub fn press(event: KeyEvent) {
  if not game.visit.is_played() {
    if event.key == "Escape" { arranging.drag.call_off() }
    return
  }

  // A held Space counts once, or it would go on to press the button that the verdict focuses.
  if event.key == " " and event.repeat {
    event.prevent_default()
    return
  }

  // A button that has the focus keeps Space, and a slider keeps the arrows. They also go back to
  // scrolling when there's nothing to aim.
  if event.key == " " and page.exists("button:focus") { return }
  if event.key.starts_with("Arrow") and (page.exists("input:focus") or not game.can_aim) { return }
  key = @listener.press(event, commands) else return
  match key {
    :turn(degrees) => nudge(degrees, 0)
    :power(by) => nudge(0.0, by)
    :shoot => game.shoot()
    :call_off => aiming.drag.call_off()
    :take_back => game.take_back()
    :start_over => game.start_over()
  }
}

// This moves the focus to Shoot, so that Space doesn't press some other button instead. The browser
// scrolls to the focus, so the street has to be brought back.
fn nudge(degrees: F64, power: Int) {
  game.set_aim(game.aim.degrees + degrees, game.aim.power + power)
  Window.focus("shoot")
  Window.scroll_into_view("board")
}
