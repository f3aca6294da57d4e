// What shows in place of a puzzle that can't be opened.
import icons { Icon }

import ../library
import ./face { Portrait }

pub view Damaged(headline: Str, detail: Str) {
  <main class="damaged">
    <Portrait person={:hank} mood={:tempted(:gus)}/>
    <h2>{headline}</h2>
    <p>{detail}</p>
    <a class="button primary" href={library.address_of(library.first_unsolved)}>
      "Play the first unsolved puzzle"<Icon name={icons.arrow_right}/>
    </a>
  </main>
}
