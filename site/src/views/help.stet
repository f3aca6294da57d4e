// The dialog that explains the game.
import icons { Icon }
import widgets/dialog
import widgets/shortcuts

import ../keys
import ../rules/envy { Mood }
import ../rules/people { Person }
import ./face { Portrait }

pub view Help(on.close) {
  <dialog.Dialog class="help" aria-label="How to play" on.close={on.close()}>
    <div class="top">
      <h2>"How to play"</h2>
      <button class="ghost icon" aria-label="Close" on.click={on.close()}>
        <Icon name={icons.x}/>
      </button>
    </div>
    <div class="halves">
      <ul>
        <Rule person={:gus} mood={:green} title="Shoot Gus.">
          "Drag back anywhere on the street, and let go. The sliders are for fine work."
        </Rule>
        <Rule person={:ada} mood={:green} title="Envy spreads on contact.">
          "The numbered neighbors have to turn green in exactly that order. Keep any with a red cross out of it."
        </Rule>
        <Rule person={:hank} mood={:tempted(:gus)} title="Hank and Iris are stubborn.">
          "It takes two different green pucks to turn them."
        </Rule>
        <Rule person={:grandma} mood={:content} title="Grandma cures anyone.">
          "That includes Gus, and anyone who is only tempted."
        </Rule>
        <Rule person={:ben} mood={:content} title="Ties go by house number.">
          "If two collisions come at the same instant, the lowest number goes first."
        </Rule>
      </ul>
      <shortcuts.Sheet commands={keys.commands}/>
    </div>
    <p>"Finish within par for three stars. You have two shots to spare, and each costs a star."</p>
  </dialog.Dialog>
}

view Rule(person: Person, mood: Mood, title: Str, children: view()) {
  <li><Portrait person={person} mood={mood}/><span><b>"{title} "</b>children()</span></li>
}
