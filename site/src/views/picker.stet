// The dialog for choosing a puzzle.
import icons { Icon }
import router
import widgets/dialog

import ../addresses
import ../game
import ../rules/campaign
import ../rules/draft { Draft }
import ../rules/progress { Choice, level_count }
import ../rules/puzzle { Puzzle }
import ../rules/streets { street_count }
import ../rules/wording
import ../shelf
import ../stars
import ./face { Face }
import ./scenery { point, road }
import ./unopened { ReadAgain, unread_headline }
import ./verdict { Stars }

pub view Picker(on.close) {
  live total =
    List.filled_by(level_count, index => stars.best_for(:numbered(:level(index + 1)))).sum()

  fn visit_any_street() {
    router.push(addresses.of_puzzle(:street(1 + Random.below(street_count))))
    on.close()
  }

  fn make_puzzle() {
    router.push(addresses.of_workshop(shelf.new_id()))
    on.close()
  }

  <dialog.Dialog class="picker" aria-label="Choose a puzzle" on.close={on.close()}>
    <div class="top">
      <h2>"Puzzles"</h2>
      <span class="total">"{@total} of {3 * level_count} stars"</span>
      <button class="ghost icon" aria-label="Close" on.click={on.close()}>
        <Icon name={icons.x}/>
      </button>
    </div>
    <ol>
      for index, puzzle in campaign.puzzles key index {
        choice = Choice.level(index + 1)
        <li>
          <a
            href={addresses.of_puzzle(choice)}
            aria-current={if game.visit == :numbered(choice) { "page" } else { none }}
            on.click={on.close()}
          >
            <Plan puzzle={puzzle}/>
            <b>"{index + 1}. {puzzle.title}"</b>
            <Stars count={stars.best_for(:numbered(choice))}/>
          </a>
        </li>
      }
    </ol>
    <div class="more">
      <p>
        "There are {street_count} more streets across town. Each has its own address, to send to a friend."
      </p>
      <button on.click={visit_any_street()}><Icon name={icons.dices}/>"Surprise me"</button>
    </div>
    <div class="more">
      <h3>"My puzzles"</h3>
      <button on.click={make_puzzle()}><Icon name={icons.hammer}/>"Make a puzzle"</button>
    </div>
    if shelf.status == :refused {
      <div class="more"><p role="alert">"{unread_headline}."</p><ReadAgain/></div>
    } else {
      <MyPuzzles on.open={on.close()}/>
    }
  </dialog.Dialog>
}

// The newest comes first.
view MyPuzzles(on.open) {
  action ask_to_delete(id: Text, title: Text) {
    skip if running

    if await dialog.confirm(
      "Delete “{title}”?",
      detail: "Links that you’ve sent will still work.",
      accept: "Delete",
      is_destructive: true,
    ) {
      shelf.delete(id)
    }
  }

  <ol class="mine" aria-label="My puzzles" tabindex="-1">
    for id in (shelf.all.keys() + shelf.damaged).sorted().reversed() key id {
      draft: read Draft? = shelf.all.get(id)
      title = draft?.shown_title() else "Damaged puzzle"
      <li>
        <a
          href={addresses.of_workshop(id)}
          aria-current={if game.visit.own_id() == id { "page" } else { none }}
          on.click={on.open()}
        >
          <Plan puzzle={shelf.draft_of(id).puzzle()}/>
          <b>{title}</b>
          <small>
            if draft is some(sound) { {wording.standing(sound.par())} } else { "Can’t be read" }
          </small>
        </a>
        <button
          class="ghost icon small"
          aria-label="Delete {title}"
          on.click={ask_to_delete(id, title)}
        >
          <Icon name={icons.trash_2}/>
        </button>
      </li>
    }
  </ol>
  if shelf.all.is_empty() and shelf.damaged.is_empty() and shelf.status == :read {
    <p class="none-yet">"None yet. Build a street of your own, and send it to a friend."</p>
  }
}

// A small map of where everyone starts.
view Plan(puzzle: Puzzle) {
  <svg class="plan" viewBox="-310 -310 620 670" aria-hidden="true">
    <path d={road}/>
    for puck in puzzle.pucks {
      <g transform="translate({point(puck.position)}) scale(1.5)">
        <Face person={puck.person} mood={if puck.person == :gus { :green } else { :content }}/>
      </g>
    }
  </svg>
}
