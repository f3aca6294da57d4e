// Choosing a neighbor, and typing where they stand.
import icons { Icon }

import ../rules/people { Person }
import ../workshop
import ./face { Portrait }

pub view Placing() {
  live name = workshop.chosen.title
  live place = workshop.draft.layout.place_of(workshop.chosen)
  live verb = if @place is none { "Add" } else { "Move" }
  var across = ""
  var down = ""

  task show_place {
    restart on workshop.chosen, @place

    @across = @place.map(it => "{it.x}") else ""
    @down = @place.map(it => "{it.y}") else ""
  }

  fn remove() {
    workshop.apply(:people, :remove(workshop.chosen))
    Window.focus("choose-{workshop.chosen.name}")
  }

  <div class="neighbors">
    for person in Person.all.filter(person => person != :gus) { <Neighbor person={person}/> }
  </div>

  // A phone's number pad has no minus sign, so these ask for the whole keyboard.
  <form on.submit={workshop.put_chosen(@across, @down)}>
    <label>"Across" <input autocomplete="off" value={edit @across}/></label>
    <label>"Down" <input autocomplete="off" value={edit @down}/></label>
    <button aria-label="{@verb} {@name}">{@verb}</button>
    <button
      type="button"
      class="ghost icon"
      aria-label="Remove {@name}"
      data-tip="Remove {@name}"
      disabled={@place is none}
      on.click={remove()}
    >
      <Icon name={icons.trash_2}/>
    </button>
  </form>
  <p class="hint">
    "The middle is 0 across and 0 down, and Gus is 300 down. You can also drag neighbors out of their houses, and home again."
  </p>
}

view Neighbor(person: Person) {
  live place = workshop.draft.layout.place_of(person)

  <button
    id="choose-{person.name}"
    class="plain neighbor"
    class.at-home={@place is none}
    aria-pressed={workshop.chosen == person}
    on.click={workshop.choose(person)}
  >
    <Portrait person={person} mood={:content}/>
    <b>{person.title}</b>
    <small>
      if @place is some(place) { "{place.x}, {place.y}" } else { "at home" }
    </small>
  </button>
}
