# Green With Envy

Green With Envy is a puzzle game that you play in a browser. Gus has a new lawn mower, and envy
spreads on contact. You shoot his puck into the cul-de-sac, and try to turn the neighbors green in
the order that the puzzle asks for. A branching diagram then shows who passed it to whom.

Twelve puzzles teach the game, and 500 generated streets come after them. You can also make your
own, and send it to a friend as a link.

## Running it

The game is a web page in HTML and SVG, written in Stet. You need Stet, and Node 22.15 or later.
Stet's pages are experimental, and this one has only been tried in Chromium. Run these in the
project's folder:

    stet run --watch    # serves the game, and prints its address
    stet prove          # proves the claims
    stet test --scripts # runs the tests, some of them in Chromium
    stet release        # writes the site to site/dist

## A first game

1. Run `stet run`, and open the address that it prints, which is usually http://127.0.0.1:8080.
2. A new player gets puzzle 1, "The New Mower". If you've played before, choose it under Puzzles. It
   asks you to turn Ada green, and then Ben.
3. Set Direction to -15.0° and Power to 30%. You can use the sliders, or press Shift+Left three
   times and Down ten times.
4. Press Shoot. Gus knocks into Ada, and she slides on into Ben.
5. Once the pucks have stopped, you get three stars and this verdict:

       Green with envy!
       Solved in 1 shot. Par is 1.

6. Read the diagram, "Who passed it to whom", from the top down. Each row after the first is one
   change, and its branch leads from whoever caused it to whoever changed.

       Gus got a mower
       and it all began

       Ada turned green
       caught it from Gus

       Ben turned green
       caught it from Ada

7. Click "Ada turned green" to see the street at that collision. "Next puzzle" opens puzzle 2.

## The rules

### What must always hold

- The stars that you see are the stars that you earned.
- Every numbered puzzle keeps its address, layout, goal, par and stars, and the light bulb wins it.
  The streets are found by playing them, so a change to the physics or the rules can break this.
- A saved puzzle is only ever changed by your edits to what you were shown of it, your wins, or your
  deleting it. Nothing replaces or erases one that the page hasn't read.
- Every link that the workshop gives opens exactly the puzzle that was built.
- Every shared puzzle that opens can be won at its par, by following the light bulb.
- The order that "Make this the goal" sets is exactly the diagram's list of who turned green.
- That button changes nobody's starting place, none of the words, no other puzzle and no stars.

### Controls

- To shoot, drag back anywhere on the street and let go. You can also use the sliders and Shoot, or
  the arrow keys and Space.
- Only a finger, a pen or the main mouse button drags, here and in the workshop. A drag is called
  off if you press Escape, or if the window loses the focus.
- You can take back a shot with Z, or start over with R, and each has a button too.
- The light bulb lines up a shot that works, and starts over if you've strayed from its plan.
- Clicking a row of the diagram shows that collision again.
- The game is silent while Sound is off, though notes that were already struck ring out.

### How envy spreads

- Colors change only when two pucks collide. A green puck turns whoever it touches.
- Hank and Iris need two different green pucks. The first only tempts them, and someone who is
  tempted passes nothing on.
- Grandma never turns, and doesn't move. She cures anyone who bumps her, and makes a tempted
  neighbor start over. She cures Gus too, who can still be shot, and can catch it back.
- The diagram has exactly the changes that occurred, which include being tempted and being cured.

### Collisions

- Collisions are dealt with in time order, counted in millionths of a shot. Of those that are due at
  the same time, the one with the lowest house number goes first, then the lowest other house
  number, and walls after people. One that's caused by another comes after it.
- Two pucks miss if they would only graze, with their centers never closer than 54. Nobody changes,
  and the diagram gets no row. To allow for rounding, they have to come closer by more than a
  billionth. A link or a saved win that depended on a graze counts as any other whose shots don't
  win.
- A bounce comes on the last millionth before the touch, which shifts a puck's new path by a hair.
  A graze is judged on the path that the puck really takes.
- If a shot reaches 2,000 impacts, the pucks stop where they are, and any bump that was still to
  come doesn't happen.

### Winning

- A puzzle is judged from the diagram's list of changes, in which only turning green counts.
- The people in the order have to turn in exactly that order and no more often, and anyone who is to
  be spared mustn't turn. The others are free. A win doesn't need its people to stay green, since a
  cure doesn't undo a place that's been filled.
- A shot is judged once its pucks have stopped, so a late bump can spoil it. A win is saved only
  then, so reloading or changing puzzle sooner loses it. A reload also forgets an unfinished
  attempt.

### Stars

- You get par plus two shots. A win within par is three stars, and each extra shot costs one. Stars
  count shots and nothing else, so hints and taking back are free.
- Your best stars for each puzzle are kept in the browser.
- A shared puzzle's stars belong to its places, goal and par. They don't count toward the 36 of the
  twelve puzzles, or toward any other puzzle.
- A saved entry that isn't a whole number from 0 to 3 counts as no stars for that puzzle alone, and
  the next win drops it. A puzzle that's listed twice gets the better entry. Saved text that can't
  be read at all counts as no stars, and the next win copies it to the key `green-with-envy.unread`.

### Addresses

Each puzzle has its own address, and so do its workshop and its trial, so Back and a reload work. If
an address names several things, the first in this table counts.

| Address | What it opens |
|-|-|
| `?puzzle=3` | It opens one of the twelve puzzles. |
| `?street=42` | It opens one of the 500 streets. |
| `?workshop=…` | It opens one of your own puzzles for editing. |
| `?try=…` | It opens that puzzle's trial. If there's nothing to try, it becomes the workshop's address. |
| `?shared=…` | It opens the puzzle that the link holds. Of your own puzzle's addresses, only this one is for sending. |

Any other address, such as the front page or a link that has lost even the word `shared`, opens your
first unsolved puzzle, and takes its address.

### Making a puzzle

- "Make a puzzle", under Puzzles, opens a workshop with Gus alone on the street.
- A place is two whole numbers, across and down from the middle of a circle of radius 300. Gus
  starts at (0, 300). The other eight can each stand once, at most 270 from the middle and at least
  56 from every other puck.
- Those who aren't on the street wait at their houses. Dragging someone out adds them, and dragging
  them home removes them. Only the drop is an edit. A typed place counts once Add or Move is
  pressed.
- The order and those to be spared have eight entries at most between them. Anyone on the street but
  Grandma can be listed, and removing someone takes them out of the goal. The order may repeat
  people, but nobody is in both lists or is spared twice. The spared are listed by house number.
- A title has up to 40 characters, and is "My street" if it's blank. A story has up to 200. A
  character is a Unicode code point, so 🌿 is one and a flag is two. Both are plain text, in which
  line breaks and runs of spaces are kept, and show as one space.
- An edit that breaks a rule is refused with the reason, and changes nothing.

### Trying your puzzle

- Once the order has someone in it, "Try it" starts a trial. It has four shots, with no hint and no
  stars. If another tab edits the puzzle, the trial starts over.
- A win sets the par and gives the link, and only a shorter win replaces it.
- Changing a place or the goal withdraws the par and the link, even if you then change it back. Any
  other edit keeps the par, and new words update the link.
- "Make this the goal" is offered once a shot has stopped, if anyone has turned green, however the
  attempt stands. The order becomes those who turned green, repeats included. The spared stay so,
  unless they turned. The workshop then opens with the new goal, its par and its link, and the focus
  is on "Copy link".
- That attempt counts as your win. Its par counts the shots up to the last that turned someone, and
  any after that are dropped. If the goal comes out as it was, the earlier win stays unless this one
  is shorter.
- The button is refused if the new order and those who are still spared come to more than eight
  entries. The reason shows beside it, and the attempt stays as it is.

### Saved puzzles

- A puzzle is saved in the browser from its first edit, with its win, and is listed under "My
  puzzles". One whose saved shots don't win is "Not won yet".
- Deleting a puzzle asks first. Deleting the one that's open leaves an empty workshop.
- A saved puzzle that can't be read is listed as damaged, and is left as it is until it's deleted.
  It costs no other puzzle.
- Until your puzzles have been read, none can be made, edited, tried or deleted. If the browser
  refuses to read them, the workshop, a trial's address and "My puzzles" say so, and offer to try
  again. That includes a read that's refused after another tab's edit, which also ends the attempt
  in a trial. Numbered puzzles and links still play.

### Links

- A link holds the whole puzzle, so nothing that its maker does later affects it. It plays like any
  other, with the maker's shots behind the light bulb, and leads on to the first unsolved puzzle.
  Opening one adds nothing to "My puzzles".
- A link is damaged if it's cut short, breaks the rules for making a puzzle, or doesn't hold one to
  four shots of which the last wins. The page says so, offers the first unsolved puzzle, and saves
  nothing.

### Windows, fonts and colors

- In any window from 320 pixels wide, each row of the diagram can be read in full beside its branch.
  Where room is short, the picture narrows and the words keep their size. Whatever the words, goal,
  refusal or verdict, the diagram has room for three whole rows at once, or all if it has fewer. You
  may have to scroll to it, and to its other rows.
- In any window that's wider than it is tall, from 640 by 360 up, a puzzle opens with the whole
  street, the order and Shoot in view, and its verdict comes into view beside the street. The street
  takes up more than half of the height. A story that would push Shoot out of view scrolls by
  itself.
- In a small wide window, the street stays put while the column beside it scrolls, and in a short
  one the story goes below the controls. An upright phone has everything in one column.
- All of that holds whether or not scroll bars take up room, and with the browser's font from 16 to
  24 pixels. Text follows that font, and the smallest windows grow in proportion: at 24, they're 480
  wide and 960 by 540. In all of these windows, the page never scrolls sideways.
- An earned star is solid, and any other is an outline, in every theme. With the system's forced
  colors, the open puzzle's name in the picker looks like the others, and a border marks it.

## Known limits

- A browser crash can lose the latest stars.
- Once the notice of a failed save is dismissed, later failures can be silent.
- If the browser refuses every read of the stars but allows a write, a win replaces them.
- A browser that blocks site data has no workshop.

## What's proved

A claim is a rule that's written in the code, and that Stet proves for every input. It says nothing
of a call that panics. Most of the claims below are in site/src/rules, and they cover the rules, not
the page around them. It's only tested that each control uses the right rule on the right puzzle,
and that the page draws and saves what the rule gives.

- **Spreading** (envy.stet). The changes are exactly those that the rules give for the collisions,
  in time order. Only a green puck passes envy on, only Grandma cures, Grandma never changes, and
  Hank and Iris turn only after bumps from two different green pucks.
- **Order** (physics.stet). All through a shot, each impact is the earliest of all that are due,
  with ties settled as above. None is left out short of the limit on impacts, only the pucks in an
  impact change course, and a shot always ends. Pucks slide straight from one impact to the next,
  and stop where they've got to. Whether and when two things touch, and how they bounce, are only
  tested.
- **Shots** (attempt.stet). A shot starts where the last one ended, and strikes only Gus, with the
  aim that was given. Earlier shots stand, and the history has exactly the shots' collisions between
  pucks. Turning an aim into a direction and a distance is only tested, and so is taking back.
- **Judging** (judge.stet, attempt.stet). Only the people that the goal names count. A puzzle is
  solved exactly when they've turned green just as the order lists them, so a win turns nobody who
  was to be spared. It's spoiled exactly when one of them turns out of place, and the first to do so
  is blamed. Otherwise it stays open for as long as someone is green and a shot is left. An attempt
  that's over takes no more shots.
- **Replay** (attempt.stet). The changes for any moment are exactly those before it. Where the pucks
  are at that moment is only tested.
- **The diagram's layout** (diagram.stet). It has one branch for each change that it's given, in
  order, from the giver's latest change to the lane of whoever changed. A branch starts at the top
  only if its giver hasn't changed, and nobody has two lanes.
- **Stars** (attempt.stet, progress.stet). A win gets three stars within par, two at par plus one,
  and one at par plus two. Anything else gets none, and so does a puzzle with no par. Recording a
  result keeps the better score for that puzzle, and changes no other's, numbered or shared. Two
  shared puzzles have their stars in common exactly when their places, goal and par are the same
  (challenge.stet). The search for the first unsolved puzzle finds it, if there is one. Reading
  saved stars is only tested, and so is that a trial gives none.
- **Building** (layout.stet, draft.stet). Every puzzle that's built keeps the rules for places,
  entries and words. One from a link or from storage is checked against them each time it's read.
  Placing, listing or sparing someone, or setting the words, is refused exactly when it would break
  a rule, and a refused edit changes nothing. Removing someone takes them out of the goal.
  Rearranging the goal is only tested, and so is turning a drag or typed text into a place.
- **A maker's win** (draft.stet). An edit to the places or the goal withdraws the win, and new words
  keep its shots. Winning again never replaces it with a win that isn't shorter. That a shorter one
  does replace it is only tested.
- **"Make this the goal"** (draft.stet). The order becomes exactly those who turned green in the
  attempt, and what happened meets the new goal. The spared stay so unless they turned, and the
  places and words are unchanged. It's refused exactly when the goal would have over eight entries,
  and then nothing changes. Less is proved of the win: a new goal never gets shots that don't win
  it, and the same goal never swaps its win for one that's as long or longer. It's only tested that
  the attempt does become the win, what its par is, and that the same goal doesn't lose its win.
- **Links** (link.stet). A puzzle has a link exactly when its maker's shots win on the last of them,
  and that link holds the same words, places, goal and shots. Whatever opens is won at par by those
  shots, which is checked on every opening by playing them. It's only tested that the puzzle you
  then play has those words, places and goal, that a win in a trial passes that check, that a link
  that's cut short is refused, and that a link's text gets into an address and out again.
- **Deleting** (app.stet). The Delete button deletes only after a question was answered with yes.
- **Unread puzzles** (shelf.stet, app.stet). An edit, a win or a delete is saved only after a check
  that the puzzles have been read. It's only tested that the check notices a refused read, and that
  nothing else erases a saved puzzle or writes over it.

The compiler also checks that only a shot saves stars, that only a shot or "Make this the goal"
records a maker's win, and that nothing else writes to the storage that has the stars but the sound
switch (app.stet). The player's puzzles are kept apart, in IndexedDB. It checks that every sound
goes through the one function that looks at that switch (app.stet, package.stet). A goal can't both
ask for someone and spare them, which is checked as each goal is made.

## What's only tested

- The geometry is tested on shots and ties that were worked out by hand, and on random crowds, in
  which Grandma stays put and pucks never overlap, leave the street or gain energy. Tests reach the
  limit of 2,000 impacts. They check that any two pucks miss in a graze, and collide if they'd come
  two billionths closer.
- Every puzzle and all 500 streets are solved at par, with some room for error, and each number is
  checked to have the title, layout, goal and par that it was released with. A script in test/
  checks those again as JavaScript, which is what players run.
- Tests check that stars and links are written as they first were, and that stars are saved only
  when a winning shot ends. They check that each puzzle keeps its stars among generated entries,
  sound and damaged.
- All that the page shows and does is only tested. That takes in which screen an address gets,
  colors, the diagram's lines and words, verdicts, dragging, keys, replay, interrupted shots, and
  the first game above. On each of the twelve puzzles, a run of random moves is compared with the
  proved rules.
- After every event in a page test, the attempt has to be at the chosen puzzle, the address has to
  lead there, and the moment on show has to be within the attempt (game.stet).
- The workshop and "Make this the goal" are tested by mouse, by finger and by keys alone, and random
  chains have to give links that win. Saving, listing and deleting puzzles are tested with damaged
  ones, full storage, refused reads and two tabs at once.
- The diagram's rows are read with two to nine people in it, in six windows. Its room for three rows
  is measured under the longest words and goals, in 21.
- Tests check that the street fits windows of many shapes, and comes into view when a key aims. They
  check what's in view in wide windows of 16 shapes, as a puzzle opens and ends. The workshop is
  checked in the same windows, and so is a player's puzzle with the longest words and goal.
- The screens are measured with fonts of 16, 19, 20 and 24 pixels, and with both kinds of scroll
  bar. Tests check that only earned stars are solid, and that words keep their contrast in forced
  colors, which are emulated.
- Tests check that no note is played while Sound is off, and which notes a win plays while it's on.

Nothing checks how the notes sound, or how the animations look.

## The code

The page is in site/src.

- rules/ has no vars or views. A shot is worked out in full there, as a list of collisions and then
  a list of changes. A puck has no color of its own, since that's read from the list of changes.
- addresses.stet says which screen an address gets, and app.stet draws that screen from the parts in
  views/. app.css has the four layouts.
- game.stet holds the attempt, and moves a clock through each shot. stars.stet saves the stars.
- workshop.stet makes edits to the player's own puzzles, and shelf.stet saves them.

Most tests stand beside the file that they test, and those in windows/ check what's in view. The
page tests share the helpers in opening.tests, playing.tests and making.tests, and the puzzles in
rules/building.tests.

A page test can't set the browser's font, its scroll bars or forced colors. Nor can it refuse a read
or the clipboard, or drag with the right button. So scripts in test/ try those on the built site, in
Chromium, which is found on PATH or by CHROME_PATH.

The page uses Stet's look, icons, dialog, tooltips, shortcuts and extra/sortable. It leaves out some
other parts that might seem to fit.

- The diagram doesn't use extra/tree_view, because it isn't a tree of rows to open and close: a
  stubborn neighbor has two givers, and the rows have to stay in time order.
- A refusal isn't a toast, because it belongs beside its field, and a title that's too long would
  raise one for each key.
- The goal doesn't use MultiSelect, because the order repeats people, and the few who can be spared
  fit in a row.
- The street doesn't use extra/sortable's dragging, because a finger would have to rest before each
  drag.
- "My puzzles" doesn't use extra/data_table, because it's a grid of maps like the rest of the
  picker.
