// Dragging on the board to aim, and the lines that show where the shot will go.
import ../game
import ../rules/guide { guide_to }
import ../rules/physics { puck_of }
import ../rules/aim { Aim }
import ../rules/sling { Sling }
import ../rules/street { puck_radius }
import ../rules/vector { Vector }
import ./dragging { hand_of, one_drag }
import ./scenery { point }

// `earlier_aim` comes back if the drag is called off. A press that never moves isn't a shot.
pub data Pull { sling: Sling, earlier_aim: Aim, is_pulled: Bool = false }

pub live drag = one_drag<Pull>(
  on.grab: grab(hand_of(value)),
  on.move: pull(hand_of(value)),
  on.let_go: if value.is_pulled { game.shoot() },
  on.call_off: game.set_aim(value.earlier_aim.degrees, value.earlier_aim.power),
)

fn grab(hand: Vector) {
  if not game.can_aim { return }
  game.seek(game.attempt.end_time())
  sling = Sling(hand, puck_of(game.pucks, :gus).position)
  @drag.hold(Pull { sling, earlier_aim: game.aim })
}

fn pull(hand: Vector) {
  held = @drag.held else return
  sling = Sling { ..held.sling, hand }
  aim = sling.aim() else held.earlier_aim
  game.set_aim(aim.degrees, aim.power)
  @drag.hold(Pull { ..held, sling, is_pulled: sling.aim() is not none })
}

// A drag doesn't outlive the shot that it was aiming, as when a key takes that shot.
task drop_stale_drag {
  restart on game.attempt

  @drag.drop()
}

live guide = guide_to(game.attempt.slide_for(game.aim))

// This goes under the pucks.
pub view Route() {
  live gus = @guide.path[0]
  live end = @guide.path[@guide.path.size - 1]
  live cue = @gus - game.aim.heading() * (puck_radius + 8.0 + F64(game.aim.power) * 0.7)

  <g class="aiming" aria-hidden="true">
    <path class="cue" d="M{point(@gus)} L{point(@cue)}"/>
    <polyline class="route" points={@guide.path.map(point).join(" ")}/>
    <circle class="ghost-puck" transform="translate({point(@end)})" r={puck_radius - 1.0}/>
  </g>
}

// This goes over the pucks.
pub view Arrows() {
  <g class="aiming" aria-hidden="true">
    <marker
      id="arrowhead"
      viewBox="0 0 10 10"
      refX="5"
      refY="5"
      markerWidth="4"
      markerHeight="4"
      orient="auto"
    >
      <path d="M0 0 L10 5 L0 10 z" fill="white"/>
    </marker>
    for i, parting in @guide.partings key i {
      <path
        class="parting"
        marker-end="url(#arrowhead)"
        d="M{point(parting.from)} L{point(parting.to)}"
      />
    }
    if @drag.held is some(held) and held.is_pulled {
      <path class="band" d="M{point(held.sling.anchor)} L{point(held.sling.hand)}"/>
      <circle class="hand" transform="translate({point(held.sling.hand)})" r="10"/>
    }
  </g>
}
