// How an attempt ended, and what to do now.
import icons { Icon }
import router

import ../addresses
import ../game
import ../rules/wording { Report }
import ../shelf
import ./adopting { Adopting }
import ./sharing { Sharing }

pub view Verdict(report: Report) {
  live is_won = game.outcome == :solved
  live has_stars = @is_won and game.visit is not :trial(_, _)

  <div class="verdict" class.won={@is_won}>
    <div class="heading">
      <h3>{report.headline}</h3>
      if @has_stars { <Stars count={game.attempt.stars()}/> }
    </div>
    <p id="verdict-detail">{report.detail}</p>
    if @is_won
        and game.visit is :trial(id, _)
        and addresses.link_to(shelf.draft_of(id)) is some(link) {
      <Sharing link={link} takes_focus/>
    }
    <div class="row">
      if @has_stars {
        <button
          class="primary"
          autofocus
          aria-describedby="verdict-detail"
          on.click={router.push(addresses.after(game.visit))}
        >
          "Next puzzle"<Icon name={icons.arrow_right}/>
        </button>
      }
      <button
        class.primary={not @is_won}
        autofocus={not @is_won}
        aria-describedby="verdict-detail"
        on.click={game.start_over()}
      >
        <Icon name={icons.rotate_ccw}/>"Try again"
      </button>
      if not @is_won and game.attempt.shots.size > 1 {
        <button on.click={game.take_back()}><Icon name={icons.undo_2}/>"Take back"</button>
      }
      <Adopting/>
    </div>
  </div>
}

pub view Stars(count: Int) {
  <span class="stars" role="img" aria-label="{count} of 3 stars">
    for star in 0..3 {
      <span class.earned={star < count}><Icon name={icons.star}/></span>
    }
  </span>
}
