// Following a drag on the street, for aiming and for arranging alike.
import ../rules/vector { Vector }
import ./scenery { size }

// Where the pointer is, in the street's own units.
pub fn hand_of(event: PointerEvent) -> Vector {
  Vector { x: event.x - event.width / 2.0, y: event.y - event.height / 2.0 } * (size / event.width)
}

// One drag at a time, by the main button. A drag begins if `on.grab` calls `hold`, and then other
// pointers are ignored. It ends with `on.let_go` or `on.call_off`, unless it's dropped.
pub helper one_drag<T: Copy + Owned>(
  on.grab: PointerEvent,
  on.move: PointerEvent,
  on.let_go: T,
  on.call_off: T,
) {
  var pointer = 0
  pub var held: T? = none

  pub fn hold(take state: T) { @held = state }
  pub fn drop() { @held = none }

  pub fn press(event: PointerEvent) {
    if event.button != 0 or @held is not none { return }
    @pointer = event.id
    on.grab(event)
  }

  pub fn move(event: PointerEvent) {
    if @held is not none and event.id == @pointer { on.move(event) }
  }

  pub fn lift(event: PointerEvent) {
    if event.id == @pointer and @held.take() is some(state) { on.let_go(state) }
  }

  pub fn call_off() {
    if @held.take() is some(state) { on.call_off(state) }
  }

  // A pointer that's let go in another window is never reported.
  task call_off_on_blur {
    loop {
      await Window.wait_for(["blur"])
      call_off()
    }
  }
}
