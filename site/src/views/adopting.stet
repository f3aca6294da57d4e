// The button that makes what happened in a trial its goal.
import ../game
import ../rules/wording

// A refusal lasts only until a shot is taken or taken back.
pub view Adopting() {
  if game.can_adopt { <Offer key={game.attempt.shots.size}/> }
}

view Offer() {
  var reason: Text? = none

  fn adopt() {
    game.adopt() catch refusal {
      @reason = wording.reason_for(refusal)
      Window.scroll_into_view("reason")
      return
    }

    Window.focus("copy-link")
  }

  <button class="adopt" on.click={adopt()}>"Make this the goal"</button>
  if @reason is some(reason) {
    <p id="reason" class="alert danger" role="alert">{reason}</p>
  }
}
