import icons { Icon }
import widgets/tooltips

import ./game
import ./sound
import ./views/aiming
import ./views/board { Board }
import ./views/brief { Brief }
import ./views/controls { Controls }
import ./views/grapevine { Grapevine }
import ./views/picker { Picker }
import ./views/replay { Replay }
import ./views/verdict { Verdict }

view Page() {
  var is_picking = false

  <div class="game" on.keydown.escape={aiming.call_off()}>
    <header>
      <h1>"Green " <span>"With"</span> " Envy"</h1>
      <button
        class="ghost icon"
        aria-label="Sound"
        data-tip="Sound"
        aria-pressed={sound.is_on}
        on.click={sound.toggle()}
      >
        <Icon name={if sound.is_on { icons.volume_2 } else { icons.volume_x }}/>
      </button>
      <button on.click={@is_picking = true}><Icon name={icons.layout_grid}/>"Puzzles"</button>
    </header>
    <main>
      <section class="brief"><Brief/></section>
      <div class="stage"><Board/></div>
      <div class="side">
        <section class="panel shot" aria-label="Your shot">
          if game.report is some(report) { <Verdict report={report}/> } else { <Controls/> }
        </section>
        <section class="panel story-so-far">
          <div class="story-heading"><h3>"Who passed it to whom"</h3><Replay/></div>
          <Grapevine/>
        </section>
      </div>
    </main>
    if @is_picking { <Picker on.close={@is_picking = false}/> }
    <tooltips.Tooltips/>
  </div>
}
