// What the puzzle asks for, ticked off as it happens.
import icons { Icon }

import ../addresses
import ../game
import ../rules/envy { mood_after }
import ../rules/progress { level_count }
import ../rules/wording
import ../stars
import ./face { Portrait }
import ./verdict { Stars }

pub view Brief() {
  live puzzle = game.attempt.puzzle
  live best = stars.best_for(game.visit)

  // A player's puzzle can have more in its goal than any numbered one. "Spare" takes extra room.
  live is_crowded = @puzzle.goal.order.size + 2 * @puzzle.goal.spared.size > 7

  <Masthead title={@puzzle.title}>
    match game.visit {
      :numbered(:level(number)) => "Puzzle {number} of {level_count}"
      :numbered(:street(number)) => "Street {number}"
      :shared(_) => "Shared puzzle"
      else => "Trying"
    }
    " · {wording.standing(game.par)}"
    if @best > 0 { <Stars count={@best}/> }
    if game.visit is :trial(id, _) {
      <a class="button small back" href={addresses.of_workshop(id)}>
        <Icon name={icons.pencil}/>"Edit"
      </a>
    }
  </Masthead>
  <p class="story">{@puzzle.story}</p>
  <div class="goal" class.crowded={@is_crowded}>
    <ol aria-label="Turn these green, in order">
      for place, person in @puzzle.goal.order key place {
        is_done = place < game.ruling.done
        <li
          class.done={is_done}
          aria-current={if place == game.ruling.done { "step" } else { none }}
        >
          <Portrait person={person} mood={if is_done { :green } else { :content }}/>
          <span class="mark">
            if is_done {
              <Icon name={icons.check}/> <span class="sr-only">"Done: "</span>
            } else {
              "{place + 1}"
            }
          </span>
          <span class="who">{person.title}</span>
        </li>
      }
    </ol>
    if not @puzzle.goal.spared.is_empty() {
      <ul aria-label="Don’t turn these">
        for person in @puzzle.goal.spared {
          <li>
            <Portrait person={person} mood={mood_after(game.changes, person)}/>
            <span class="mark"><Icon name={icons.x}/></span>
            <span class="who">"Spare {person.title}"</span>
          </li>
        }
      </ul>
    }
  </div>
}

// A puzzle's title, under a line that says what kind it is.
pub view Masthead(title: Str, children: view()) {
  <p class="caption">children()</p>
  <h2 class.long={title.char_count() > 22}>{title}</h2>
}
