// Dragging neighbors in the workshop: out of their houses, about the street, and home again.
import ../rules/layout
import ../rules/people { Person }
import ../rules/physics { Puck }
import ../rules/vector { Vector }
import ../workshop
import ./aiming
import ./scenery { house_of, point, size }

// On a phone a puck is smaller than a finger, so a press takes whoever is nearest within this.
const grasp = 65.0

// A press that wanders fewer pixels than this only chooses someone. A move would cost the par.
const wobble = 5.0

// Nothing is edited until the drop. `hand` is none until the press has become a drag.
data Drag { pointer: Int, person: Person, start: Vector, hand: Vector? = none }

var drag: Drag? = none

fn doorstep(person: Person) -> Vector { house_of(person) + Vector { y: 14.0 } }

fn spot_of(person: Person) -> Vector {
  workshop.draft.layout.place_of(person)?.vector() else doorstep(person)
}

// Whoever is being dragged, and where they've got to.
live carried: Puck? = if @drag is some(held) and held.hand is some(hand) {
  Puck { person: held.person, position: spot_of(held.person) + hand - held.start }
} else {
  none
}

fn is_out(person: Person) -> Bool {
  workshop.draft.layout.place_of(person) is not none or @carried?.person == person
}

pub live pucks = Person.all.filter(person => is_out(person)).map(person => {
  if @carried is some(puck) and puck.person == person { return puck }
  Puck { person, position: spot_of(person) }
})

pub live at_home = Person.all
  .filter(person => not is_out(person))
  .map(person => { Puck { person, position: doorstep(person) } })

fn is_home(puck: Puck) -> Bool { (puck.position - doorstep(puck.person)).length() <= grasp }

pub fn grab(event: PointerEvent) {
  if event.button != 0 or @drag is not none { return }
  start = aiming.place_of(event)
  person = Person.all.min_by(person => (spot_of(person) - start).length()) else return
  if (spot_of(person) - start).length() > grasp { return }
  if person != :gus { workshop.choose(person) }
  @drag = Drag { pointer: event.id, person, start }
}

pub fn carry(event: PointerEvent) {
  held = @drag else return
  if held.pointer != event.id { return }
  hand = aiming.place_of(event)
  if held.hand is none and (hand - held.start).length() < wobble * size / event.width { return }
  @drag = Drag { ..held, hand }
}

pub fn let_go(event: PointerEvent) {
  if @drag?.pointer != event.id { return }
  dropped = copy @carried
  @drag = none
  puck = dropped else return
  if is_home(puck) {
    workshop.apply(:street, :remove(puck.person))
  } else {
    workshop.put_near(puck.person, puck.position)
  }
}

pub fn call_off() { @drag = none }

// A drag doesn't outlive the street that it began on, as when another tab edits it.
task drop_stale_drag {
  restart on workshop.id, workshop.draft.layout

  call_off()
}

task call_off_on_blur {
  loop {
    await Window.wait_for(["blur"])
    call_off()
  }
}

// This goes under the pucks. During a drag, it shows the two places where one can be dropped.
pub view Bounds() {
  <g class="bounds" aria-hidden="true">
    if @carried is some(puck) {
      <circle r={layout.reach}/>
      <circle
        class.reached={is_home(puck)}
        transform="translate({point(doorstep(puck.person))})"
        r={grasp}
      />
    } else {
      <circle class="chosen" transform="translate({point(spot_of(workshop.chosen))})" r="35"/>
    }
  </g>
}
