# Reviews

## 2027-01-09, at d61fe9a

"The line" is Ada at (0, 100), Ben at (0, -100) and Cleo at (150, 0), with the order Ada, Ben, and
Cleo spared. Each bug was seen in the built page, in Chromium.

### Bugs, worst first

**1. If the browser fails once to read "My puzzles", the next edit wipes out a saved puzzle.**

- Input: build the line, title it "Precious", win it with 0° at 30%, and press Edit. Reload with the
  browser refusing the page's first `indexedDB.open`, and no later one. Type "x" in Title, and
  reload as usual. The refusal was injected, as an `UnknownError` thrown from a script that ran
  before the page's own. It wasn't seen to happen by itself.
- Right: the page says that the puzzles couldn't be read, and "Precious" survives. README.md says
  that a saved puzzle that can't be read is "left as it is until it's deleted".
- Seen: an empty workshop, "My street", with no warning, and the picker says "None yet". After the
  one key, the saved puzzle is "x" with Gus alone. Its places, goal and win are gone for good.

**2. On a tablet, a long story squeezes the diagram until no row can be read.**

- Input: at 1024 by 768 with a touch screen, put Ada at (0, 244), Grandma at (0, 180) and Ben at
  (150, 0), with the order Ben. Give it these words, try it with 0° at 100%, and press "Make this
  the goal", which is rightly refused.

      THE DAY THAT GUS BROUGHT THE MOWER HOME

      GUS HAS BOUGHT A MOWER, AND THE WHOLE STREET IS WATCHING FROM BEHIND THE CURTAINS. ADA MUST
      HEAR OF IT FIRST, AND THEN BEN, BUT CLEO HAS ONLY JUST PAID OFF HER OWN, SO PLEASE KEEP HER
      OUT OF IT ALL.

- Right: all 18 rows can be read. README.md promises that "in any window from 320 pixels wide".
- Seen: the diagram is 4 pixels tall, where a row is 42, and the page doesn't scroll. On a full
  street with four people spared it's 0, even at 1024 by 1366, where half of the window is empty.
  The same words in ordinary case leave 49 and 38. It needs no refusal: with a title of 40 Ws and a
  story of 200, winning the line in a trial leaves 24.

**3. Whether Gus turns someone he just grazes goes on and off with the power.**

- Input: put Ada alone at (54, 100), with the order Ada. Shoot 0° at 30%, 31%, 32%, 33% and 34%,
  starting over each time.
- Right: the same result all five times, whichever it is. Gus slides past her along the same line
  and touches nothing else, and SPEC.md has colors change only at collisions.
- Seen: she turns green at 31% and 33%, and not at 30%, 32% or 34%. She isn't seen to move in any.

### For the owner to decide

- **A won goal can be lost in one press, with no question and no undo.** After a miss, "Make this
  the goal" is the wide button beside "Try again", and it replaces the old goal and its win. Back
  doesn't bring them back, and an old link can't be opened in the workshop.
- **So can a win, by a swipe.** On a phone, a swipe that starts on a puck in the workshop moves it,
  where the player may have meant to scroll. That withdraws the par and the link.
- **Chains are refused fairly often on a full street.** With all nine people and one of them spared,
  3 of 19 random chains didn't fit in eight entries. The reason doesn't suggest taking a shot back
  or sparing fewer.
- **A change of title in a second tab throws away the attempt in the first,** though the places and
  the goal are the same. That attempt may be the chain that its maker was about to keep.
- **Reordering a repeated person by keys leaves the focus on another of their entries.** With Ada,
  Ada, Ben, Ada, Cleo, move the first to fourth place. The order is right, but the focus is on the
  first entry, so a further move takes the wrong one.

### Tried, with nothing found

- 550,000 random shots on scattered, lined-up and curbside streets: no puck ended off the street or
  on another, and none reached 2,000 impacts. 291,200 mirrored ties all went by house number.
- 16 random chains made the goal in the browser. Each order matched the diagram, and each link gave
  three stars by the light bulb in a fresh browser.
- Double clicks and double taps on that button in nine windows, a held Enter, Back after it, the
  picker during a shot, and a drag let go outside the street.
- Forged links, and odd addresses. Titles with markup, NUL, half a surrogate pair, wide spaces and
  an input method, and typing at the limit.
- An edit in another tab while this one was frozen, or was kept for Back.
- A trial with a long title and story in eleven wide or tablet windows, for the street, the order,
  Shoot and the verdict.

Only Chromium was tried, and touch was emulated.

## 2027-01-09, second review, at 9d0bd8c

The code is the same as in the review above, whose bugs weren't tried again. This one looked at
browser settings, crashes, failed saves and long play. Each bug was seen in the built page, in
Chromium. All three are in what the page shows, and none loses data or misjudges a shot.

### Bugs, worst first

**1. With a high-contrast theme, stars that weren't earned look earned.**

- Input: turn on forced colors, as a Windows contrast theme does. It was emulated here, with
  `forced-colors: active`. In a fresh browser, open the picker. Then win puzzle 1 with 0° at 5%, and
  -18° at 30%.
- Right: no puzzle shows a star at first, and the win shows two, since it's one over par.
- Seen: puzzles 2 to 12 each show three solid stars, under "0 of 36 stars". The win shows three
  identical solid stars, in a light or a dark theme, though its label for screen readers says two.
  The open puzzle's name in the picker is also nearly unreadable, in black on dark blue.

**2. With a larger font set in the browser, the order runs off the side of the window.**

- Input: set the browser's font size to 20 pixels, which is Chromium's "Large", and open puzzle 12
  at 1024 by 768.
- Right: the whole street, the order and Shoot are in view. README.md promises that "in any window
  that's wider than it is tall, from 640 by 360 up".
- Seen: the page is 1,140 pixels wide, and scrolls sideways. Elsa is cut in half, and Iris, the
  aim's figures, Take back, Start over and nearly all of Puzzles are out of view. At 24 pixels
  ("Very large") it's 1,368 wide, so 1280 by 720 loses Iris and the foot of the street too.

**3. Puzzle 12 scrolls sideways at 320 pixels, if the scroll bar takes up room.**

- Input: open puzzle 12 at 320 by 568 in a desktop browser, without touch emulation. Play 8° at 60%,
  and then -48.5° at 25%.
- Right: "neither the diagram nor the page scrolls sideways", which is case 1 of the ticket "Mend
  small screens and damaged stars" (d295b35).
- Seen: before and after the shots, the page is 318 pixels wide in 305 of room. It has a sideways
  scroll bar, and Iris and her number are cut off. With a phone's scroll bars it fits.

### For the owner to decide

- **A browser crash can lose the latest stars.** Win puzzles 1 to 3, see "9 of 36 stars", and kill
  the browser 2, 10 or 30 seconds later. It reopens with 6. After 70 seconds it keeps all 9. A
  puzzle that had been built in the workshop survived a kill. README.md doesn't mention the gap.
- **Once "Your changes couldn't be saved" is dismissed, later failures are silent.** With site data
  blocked, edit a puzzle and dismiss the notice. Then build and win another. No notice shows, and
  "My puzzles" lists both as usual. The browser does ask before a reload, and then both are gone.
  A later edit is just as silent when the site's storage is full.
- **After a puzzle is chosen in the picker, Space opens the picker again,** since the focus is back
  on Puzzles. The help says that Space shoots.

### Tried, with nothing found

- All 12 puzzles and 500 streets in Chromium, in one sitting, by the light bulb and Next puzzle.
  Each gave three stars, and none took over 51 ms to open.
- 300 random links of one to four shots, made by a separate JavaScript copy of the physics and
  rules, with shots taken back and replays cut short along the way. Each opened and won at par, and
  all 1,195 rows of the diagrams, and who ended up green, matched the copy.
- 4,800 random clicks, drags, keys, Backs and Forwards, in two tabs at once that began on the same
  puzzle. Nothing panicked, and the two pickers agreed after every round.
- Fast typing and Undo in the story with a second tab open, and moving an entry of the order while
  the other tab shortened it.
- Double clicks and double taps on Next puzzle, Try again and an entry's Drop button.
- A shot with 46 changes, and one that reaches 2,000 impacts, with the processor slowed four times.
  No frame took over 70 ms. With 200 saved puzzles, the picker opened in 0.2 seconds.
- Puzzles 1, 4, 10 and 12, a win, a loss and the workshop in 442 window sizes, with and without
  touch, at the usual font size. Only bug 3 showed.

Only Chromium was tried. Touch was emulated, and frames were sped up for the long runs.
