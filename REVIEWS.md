# Reviews

## 2027-01-09, at d61fe9a

"The line" is Ada at (0, 100), Ben at (0, -100) and Cleo at (150, 0), with the order Ada, Ben, and
Cleo spared. Each bug was seen in the built page, in Chromium.

### Bugs, worst first

**1. If the browser fails once to read "My puzzles", the next edit wipes out a saved puzzle.**

- Input: build the line, title it "Precious", win it with 0° at 30%, and press Edit. Reload with the
  browser refusing the page's first `indexedDB.open`, and no later one. Type "x" in Title, and
  reload as usual. The refusal was injected, as an `UnknownError` thrown from a script that ran
  before the page's own. It wasn't seen to happen by itself.
- Right: the page says that the puzzles couldn't be read, and "Precious" survives. README.md says
  that a saved puzzle that can't be read is "left as it is until it's deleted".
- Seen: an empty workshop, "My street", with no warning, and the picker says "None yet". After the
  one key, the saved puzzle is "x" with Gus alone. Its places, goal and win are gone for good.

**2. On a tablet, a long story squeezes the diagram until no row can be read.**

- Input: at 1024 by 768 with a touch screen, put Ada at (0, 244), Grandma at (0, 180) and Ben at
  (150, 0), with the order Ben. Give it these words, try it with 0° at 100%, and press "Make this
  the goal", which is rightly refused.

      THE DAY THAT GUS BROUGHT THE MOWER HOME

      GUS HAS BOUGHT A MOWER, AND THE WHOLE STREET IS WATCHING FROM BEHIND THE CURTAINS. ADA MUST
      HEAR OF IT FIRST, AND THEN BEN, BUT CLEO HAS ONLY JUST PAID OFF HER OWN, SO PLEASE KEEP HER
      OUT OF IT ALL.

- Right: all 18 rows can be read. README.md promises that "in any window from 320 pixels wide".
- Seen: the diagram is 4 pixels tall, where a row is 42, and the page doesn't scroll. On a full
  street with four people spared it's 0, even at 1024 by 1366, where half of the window is empty.
  The same words in ordinary case leave 49 and 38. It needs no refusal: with a title of 40 Ws and a
  story of 200, winning the line in a trial leaves 24.

**3. Whether Gus turns someone he just grazes goes on and off with the power.**

- Input: put Ada alone at (54, 100), with the order Ada. Shoot 0° at 30%, 31%, 32%, 33% and 34%,
  starting over each time.
- Right: the same result all five times, whichever it is. Gus slides past her along the same line
  and touches nothing else, and SPEC.md has colors change only at collisions.
- Seen: she turns green at 31% and 33%, and not at 30%, 32% or 34%. She isn't seen to move in any.

### For the owner to decide

- **A won goal can be lost in one press, with no question and no undo.** After a miss, "Make this
  the goal" is the wide button beside "Try again", and it replaces the old goal and its win. Back
  doesn't bring them back, and an old link can't be opened in the workshop.
- **So can a win, by a swipe.** On a phone, a swipe that starts on a puck in the workshop moves it,
  where the player may have meant to scroll. That withdraws the par and the link.
- **Chains are refused fairly often on a full street.** With all nine people and one of them spared,
  3 of 19 random chains didn't fit in eight entries. The reason doesn't suggest taking a shot back
  or sparing fewer.
- **A change of title in a second tab throws away the attempt in the first,** though the places and
  the goal are the same. That attempt may be the chain that its maker was about to keep.
- **Reordering a repeated person by keys leaves the focus on another of their entries.** With Ada,
  Ada, Ben, Ada, Cleo, move the first to fourth place. The order is right, but the focus is on the
  first entry, so a further move takes the wrong one.

### Tried, with nothing found

- 550,000 random shots on scattered, lined-up and curbside streets: no puck ended off the street or
  on another, and none reached 2,000 impacts. 291,200 mirrored ties all went by house number.
- 16 random chains made the goal in the browser. Each order matched the diagram, and each link gave
  three stars by the light bulb in a fresh browser.
- Double clicks and double taps on that button in nine windows, a held Enter, Back after it, the
  picker during a shot, and a drag let go outside the street.
- Forged links, and odd addresses. Titles with markup, NUL, half a surrogate pair, wide spaces and
  an input method, and typing at the limit.
- An edit in another tab while this one was frozen, or was kept for Back.
- A trial with a long title and story in eleven wide or tablet windows, for the street, the order,
  Shoot and the verdict.

Only Chromium was tried, and touch was emulated.
