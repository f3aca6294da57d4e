// Dragging on the board to aim, and the lines that show where the shot will go.
import ../game
import ../rules/guide { guide_to }
import ../rules/physics { puck_of }
import ../rules/aim { Aim }
import ../rules/sling { Sling }
import ../rules/street { puck_radius }
import ../rules/vector { Vector }
import ./scenery { point, size }

// `earlier_aim` comes back if the drag is called off. A press that never moves isn't a shot.
data Drag { pointer: Int, sling: Sling, earlier_aim: Aim, is_pulled: Bool = false }

var drag: Drag? = none

pub fn place_of(event: PointerEvent) -> Vector {
  Vector { x: event.x - event.width / 2.0, y: event.y - event.height / 2.0 } * (size / event.width)
}

pub fn grab(event: PointerEvent) {
  if event.button != 0 or not game.can_aim or @drag is not none { return }
  game.seek(game.attempt.end_time())
  sling = Sling(place_of(event), puck_of(game.pucks, :gus).position)
  @drag = Drag { pointer: event.id, sling, earlier_aim: game.aim }
}

pub fn pull(event: PointerEvent) {
  held = @drag else return
  if held.pointer != event.id { return }
  sling = Sling { ..held.sling, hand: place_of(event) }
  aim = sling.aim() else held.earlier_aim
  game.set_aim(aim.degrees, aim.power)
  @drag = Drag { ..held, sling, is_pulled: sling.aim() is not none }
}

pub fn let_go(event: PointerEvent) {
  held = @drag else return
  if held.pointer != event.id { return }
  @drag = none
  if held.is_pulled { game.shoot() }
}

pub fn call_off() {
  held = @drag.take() else return
  game.set_aim(held.earlier_aim.degrees, held.earlier_aim.power)
}

// A drag doesn't outlive the shot that it was aiming, as when a key takes that shot.
task drop_stale_drag {
  restart on game.attempt

  @drag = none
}

task call_off_on_blur {
  loop {
    await Window.wait_for(["blur"])
    call_off()
  }
}

live guide = guide_to(game.attempt.slide_for(game.aim))

// This goes under the pucks.
pub view Route() {
  live gus = @guide.path[0]
  live end = @guide.path[@guide.path.size - 1]
  live cue = @gus - game.aim.heading() * (puck_radius + 8.0 + F64(game.aim.power) * 0.7)

  <g class="aiming" aria-hidden="true">
    <path class="cue" d="M{point(@gus)} L{point(@cue)}"/>
    <polyline class="route" points={@guide.path.map(point).join(" ")}/>
    <circle class="ghost-puck" transform="translate({point(@end)})" r={puck_radius - 1.0}/>
  </g>
}

// This goes over the pucks.
pub view Arrows() {
  <g class="aiming" aria-hidden="true">
    <marker
      id="arrowhead"
      viewBox="0 0 10 10"
      refX="5"
      refY="5"
      markerWidth="4"
      markerHeight="4"
      orient="auto"
    >
      <path d="M0 0 L10 5 L0 10 z" fill="white"/>
    </marker>
    for i, parting in @guide.partings key i {
      <path
        class="parting"
        marker-end="url(#arrowhead)"
        d="M{point(parting.from)} L{point(parting.to)}"
      />
    }
    if @drag is some(held) and held.is_pulled {
      <path class="band" d="M{point(held.sling.anchor)} L{point(held.sling.hand)}"/>
      <circle class="hand" transform="translate({point(held.sling.hand)})" r="10"/>
    }
  </g>
}
