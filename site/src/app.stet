import icons { Icon }
import widgets/dialog
import widgets/tooltips

import ./game
import ./keys
import ./rules/draft { Draft }
import ./shelf
import ./sound
import ./speaker { Oscillators, Speaker }
import ./stars
import ./views/board { Board, DraftBoard }
import ./views/brief { Brief }
import ./views/controls { Controls }
import ./views/grapevine { Grapevine, row_height_in_rems }
import ./views/help { Help }
import ./views/picker { Picker }
import ./views/replay { Replay }
import ./views/tools { Heading, Notice, Tools }
import ./views/unopened { DamagedLink, DamagedPuzzle, Unread }
import ./views/verdict { Verdict }
import ./workshop

// Only a shot saves stars, and nothing else on the page can overwrite them. The player's own
// puzzles are kept as files, which are apart from the stars.
claim never uses stars.save except [game.shoot]
claim never uses Storage.set except [stars.save, sound.toggle, Storage.set_file]

// Only a shot sets a par, or making what happened the goal.
claim never uses shelf.record_win except [game.shoot]
claim never uses Draft.record_win except [game.shoot, game.adopt]

// Nobody loses a puzzle without being asked.
claim before shelf.delete(_) { dialog.confirm returned true }

// Nothing replaces or erases a puzzle that the page hasn't read, since these two claim not to.
claim never uses shelf.save except [shelf.change, shelf.delete]

// Every sound is a note, and so has to get past the sound switch.
claim never uses Speaker.play except [sound.note]

with Speaker = Oscillators {}

view Page() {
  var is_picking = false
  var is_reading_help = false

  // In a wide window, the player may have scrolled down to the story or the diagram.
  task show_new_puzzle_or_verdict {
    restart on game.visit, game.report

    for id in ["play", "side"] { Window.scroll(id, 0, 0) }
  }

  <div class="game" on.keydown={keys.press(event)}>
    <header>
      <h1>"Green " <span>"With"</span> " Envy"</h1>
      <button
        class="ghost icon"
        aria-label="Sound"
        data-tip="Sound"
        aria-pressed={sound.is_on}
        on.click={sound.toggle()}
      >
        <Icon name={if sound.is_on { icons.volume_2 } else { icons.volume_x }}/>
      </button>
      <button
        class="ghost icon"
        aria-label="How to play"
        data-tip="How to play"
        on.click={@is_reading_help = true}
      >
        <Icon name={icons.circle_question_mark}/>
      </button>
      <button on.click={@is_picking = true}><Icon name={icons.layout_grid}/>"Puzzles"</button>
    </header>
    match game.visit {
      :numbered(_) | :shared(_) | :trial(_, _) => <Play/>
      :workshop(id) => <Workshop id={id}/>
      :loading(_) => <main></main>
      :unread(_) => <Unread/>
      :damaged_puzzle(_) => <DamagedPuzzle/>
      :damaged_link => <DamagedLink/>
    }
    if @is_picking { <Picker on.close={@is_picking = false}/> }
    if @is_reading_help { <Help on.close={@is_reading_help = false}/> }
    <dialog.ConfirmDialog/>
    <tooltips.Tooltips/>
  </div>
}

view Play() {
  <main id="play">
    <section class="brief"><Brief/></section>
    <div class="stage">
      <Board/>
      if stars.is_newcomer and game.attempt.shots.is_empty() {
        <p class="prompt">"Drag back from Gus, and let go"</p>
      }
    </div>
    <div id="side" class="side">
      <section class="panel shot" aria-label="Your shot">
        if game.report is some(report) { <Verdict report={report}/> } else { <Controls/> }
      </section>
      <section class="panel story-so-far" style.--row-height="{row_height_in_rems}rem">
        <div class="story-heading"><h3>"Who passed it to whom"</h3><Replay/></div>
        <Grapevine/>
      </section>
    </div>
  </main>
}

view Workshop(id: Str) {
  <main id="play">
    <section class="brief"><Heading id={id}/></section>
    <div class="stage">
      <DraftBoard/>
      if workshop.draft.layout.places.is_empty() {
        <p class="prompt">"Drag a neighbor onto the street"</p>
      }
      <Notice part={:street}/>
    </div>
    <div class="side"><Tools/></div>
  </main>
}
