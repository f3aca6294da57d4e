// Dragging neighbors in the workshop: out of their houses, about the street, and home again.
import ../rules/layout
import ../rules/people { Person }
import ../rules/physics { Puck }
import ../rules/vector { Vector }
import ../workshop
import ./dragging { hand_of, one_drag }
import ./scenery { house_of, point, size }

// On a phone a puck is smaller than a finger, so a press takes whoever is nearest within this.
const grasp = 65.0

// A press that wanders fewer pixels than this only chooses someone. A move would cost the par.
const wobble = 5.0

// Nothing is edited until the drop. `hand` is none until the press has become a drag.
pub data Grip { person: Person, start: Vector, hand: Vector? = none }

pub live drag =
  one_drag<Grip>(on.grab: grab(hand_of(value)), on.move: carry(value), on.let_go: put_down(value))

fn doorstep(person: Person) -> Vector { house_of(person) + Vector { y: 14.0 } }

fn spot_of(person: Person) -> Vector {
  workshop.draft.layout.place_of(person)?.vector() else doorstep(person)
}

// Whoever is being dragged, and where they've got to.
fn Grip.carried(self) -> Puck? {
  Puck { person: @person, position: spot_of(@person) + (try @hand) - @start }
}

live carried: Puck? = @drag.held?.carried()

fn is_out(person: Person) -> Bool {
  workshop.draft.layout.place_of(person) is not none or @carried?.person == person
}

pub live pucks = Person.all.filter(person => is_out(person)).map(person => {
  if @carried is some(puck) and puck.person == person { return puck }
  Puck { person, position: spot_of(person) }
})

pub live at_home = Person.all
  .filter(person => not is_out(person))
  .map(person => { Puck { person, position: doorstep(person) } })

fn is_home(puck: Puck) -> Bool { (puck.position - doorstep(puck.person)).length() <= grasp }

fn grab(start: Vector) {
  person = Person.all.min_by(person => (spot_of(person) - start).length()) else return
  if (spot_of(person) - start).length() > grasp { return }
  if person != :gus { workshop.choose(person) }
  @drag.hold(Grip { person, start })
}

fn carry(event: PointerEvent) {
  held = @drag.held else return
  hand = hand_of(event)
  if held.hand is none and (hand - held.start).length() < wobble * size / event.width { return }
  @drag.hold(Grip { ..held, hand })
}

fn put_down(grip: Grip) {
  puck = grip.carried() else return
  if is_home(puck) {
    workshop.apply(:street, :remove(puck.person))
  } else {
    workshop.put_near(puck.person, puck.position)
  }
}

// A drag doesn't outlive the street that it began on, as when another tab edits it.
task drop_stale_drag {
  restart on workshop.id, workshop.draft.layout

  @drag.drop()
}

// This goes under the pucks. During a drag, it shows the two places where one can be dropped.
pub view Bounds() {
  <g class="bounds" aria-hidden="true">
    if @carried is some(puck) {
      <circle r={layout.reach}/>
      <circle
        class.reached={is_home(puck)}
        transform="translate({point(doorstep(puck.person))})"
        r={grasp}
      />
    } else {
      <circle class="chosen" transform="translate({point(spot_of(workshop.chosen))})" r="35"/>
    }
  </g>
}
