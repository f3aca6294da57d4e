// Setting the order, and who is to be spared.
import icons { Icon }
import extra/sortable { Sortable }

import ../rules/people { Person }
import ../workshop
import ./face { Portrait }

// `turn` tells someone's entries apart, so that each keeps the focus as it's moved.
data Entry { person: Person, turn: Int, position: Int }

fn entries_of(order: [Person]) -> List<Entry> {
  List.filled_by(order.size, position => {
    person = order[position]
    Entry { person, turn: order[..position].count(other => other == person), position }
  })
}

pub view Listing() {
  live layout = workshop.draft.layout
  live present = @layout.pucks().map(puck => puck.person)

  fn drop(entry: Entry) {
    workshop.apply(:goal, :drop_from_order(entry.position))
    Window.focus("list-{entry.person.name}")
  }

  fn toggle_sparing(person: Person) {
    is_spared = @layout.spared.has(person)
    workshop.apply(:goal, if is_spared { :stop_sparing(person) } else { :spare(person) })
  }

  <h4 id="order-heading">"Turn green, in order"</h4>
  <div class="choices" role="group" aria-labelledby="order-heading">
    for person in @present {
      <button
        id="list-{person.name}"
        class="small"
        aria-label="Add {person.title} to the order"
        on.click={workshop.apply(:goal, :add_to_order(person))}
      >
        <Icon name={icons.plus}/>{person.title}
      </button>
    }
  </div>
  if not @layout.order.is_empty() {
    <Sortable
      class="order"
      label="The order"
      flow={:across}
      items={entries_of(@layout.order)}
      id={entry => (entry.person, entry.turn)}
      name={entry => entry.person.title}
      on.move={workshop.apply(:goal, :reorder(from: value.from.index, to: value.to.index))}
    >
      view row(entry) {
        <span class="entry">
          <Portrait person={entry.person} mood={:content}/>
          <b>"{entry.position + 1}. {entry.person.title}"</b>
          <button
            class="ghost icon small"
            aria-label="Drop {entry.position + 1}. {entry.person.title}"
            on.click={drop(entry)}
          >
            <Icon name={icons.x}/>
          </button>
        </span>
      }
    </Sortable>
  }
  <h4 id="spared-heading">"Spare"</h4>
  <div class="choices" role="group" aria-labelledby="spared-heading">
    for person in @present {
      <button
        class="small"
        aria-label="Spare {person.title}"
        aria-pressed={@layout.spared.has(person)}
        on.click={toggle_sparing(person)}
      >
        {person.title}
      </button>
    }
  </div>
}
