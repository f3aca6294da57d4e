import ./game
import ./views/board { Board }

view Page() {
  <div class="game">
    <header>
      <h1>"Green " <span>"With"</span> " Envy"</h1>
    </header>
    <main>
      <section class="brief">
        <h2>{game.attempt.puzzle.title}</h2>
        <p>{game.attempt.puzzle.story}</p>
      </section>
      <div class="stage"><Board/></div>
    </main>
  </div>
}
