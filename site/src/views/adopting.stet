// The button that makes what happened in a trial its goal.
import ../game
import ../rules/wording
import ./reason { Reason }

// A refusal lasts only until a shot is taken or taken back.
pub view Adopting() {
  if game.can_adopt { <Offer key={game.attempt.shots.size}/> }
}

view Offer() {
  var reason: Text? = none
  var tries = 0

  fn adopt() {
    game.adopt() catch refusal {
      @reason = wording.reason_for(refusal)
      @tries += 1
      return
    }

    Window.focus("copy-link")
  }

  <button class="adopt" on.click={adopt()}>"Make this the goal"</button>
  if @reason is some(reason) { <Reason text={reason} tries={@tries}/> }
}
