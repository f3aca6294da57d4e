// What shows in place of a puzzle that can't be opened.
import icons { Icon }

import ../addresses
import ../shelf
import ../stars
import ./face { Portrait }

pub const unread_headline = "Your puzzles couldn’t be read"

pub view DamagedLink() {
  <Unopened
    headline="This link is damaged"
    detail="It may have been cut short on its way to you. Ask for it to be sent again."
  />
}

pub view DamagedPuzzle() {
  <Unopened
    headline="This puzzle is damaged"
    detail="What was saved of it can’t be read. Your other puzzles aren’t affected."
  />
}

pub view Unread() {
  <Unopened
    headline={unread_headline}
    detail="The browser wouldn’t open them. They’ve been left as they were."
  >
    <ReadAgain/>
  </Unopened>
}

pub view ReadAgain() {
  <button on.click={shelf.read_again()}><Icon name={icons.rotate_ccw}/>"Try again"</button>
}

view Unopened(headline: Str, detail: Str, children: view()) {
  <main class="unopened">
    <Portrait person={:hank} mood={:tempted(:gus)}/>
    <h2>{headline}</h2>
    <p>{detail}</p>
    children()
    <a class="button primary" href={addresses.of_puzzle(stars.first_unsolved)}>
      "Play the first unsolved puzzle"<Icon name={icons.arrow_right}/>
    </a>
  </main>
}
