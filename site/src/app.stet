import widgets/tooltips

import ./game
import ./views/aiming
import ./views/board { Board }
import ./views/controls { Controls }

view Page() {
  <div class="game" on.keydown.escape={aiming.call_off()}>
    <header>
      <h1>"Green " <span>"With"</span> " Envy"</h1>
    </header>
    <main>
      <section class="brief">
        <h2>{game.attempt.puzzle.title}</h2>
        <p>{game.attempt.puzzle.story}</p>
      </section>
      <div class="stage"><Board/></div>
      <div class="side">
        <section class="panel" aria-label="Your shot"><Controls/></section>
      </div>
    </main>
    <tooltips.Tooltips/>
  </div>
}
