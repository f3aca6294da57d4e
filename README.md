# Green With Envy

Gus has a new lawn mower, and envy spreads on contact. Shoot his puck into the cul-de-sac, and turn
the neighbors green in the order that the puzzle asks for. A branching diagram then shows who passed
it to whom. There are twelve puzzles that teach the game, and 500 generated streets after them.
You can also make your own, and send it to a friend as a link.

It's a web page in HTML and SVG, written in Stet. Stet's pages are experimental, and this one has
only been tried in Chromium. Running it needs Node 22.15 or later.

    stet run --watch    # serves the game, and prints its address
    stet prove          # proves the claims
    stet test --scripts # runs the tests, some of them in Chromium
    stet release        # writes the site to site/dist

## Playing

Drag back anywhere on the street and let go, or use the sliders, or the arrow keys and Space. Click
a row of the diagram to see that collision again. The light bulb lines up a shot that works, and
starts over if you've strayed from its plan. Your best stars are kept in the browser, and each
puzzle has its own address, such as `?street=42`. The front page opens your first unsolved puzzle,
and takes its address.

In any window from 320 pixels wide, each row of the diagram can be read in full beside its branch.
Where room is short, the picture narrows and the words keep their size. Whatever the words, goal,
refusal or verdict, the diagram has room for three whole rows at once, or all if it has fewer. You
may have to scroll to it, and to its other rows.

In any window that's wider than it is tall, from 640 by 360 up, a puzzle opens with the whole
street, the order and Shoot in view, and its verdict comes into view beside the street. The street
takes up more than half of the height. In a small one, it stays put while the column beside it
scrolls, and in a short one the story goes below the controls. A story that would push Shoot out of
view scrolls by itself. An upright phone has everything in one column.

All of that holds whether or not scroll bars take up room, and with the browser's font from 16 to 24
pixels. Text follows that font, and the smallest windows grow in proportion: at 24, they're 480 wide
and 960 by 540. In all of these windows, the page never scrolls sideways.

An earned star is solid, and any other is an outline, in every theme. With the system's forced
colors, the open puzzle's name in the picker looks like the others, and a border marks it.

## The rules

- Colors change only when two pucks collide. A green puck turns whoever it touches.
- Two pucks that would only just touch in passing, with their centers never closer than 54, miss.
  Nobody changes, and the diagram gets no row. To allow for rounding, they have to come closer by
  more than a billionth. A link or a saved win that depended on such a touch counts as any other
  whose shots don't win.
- Collisions are dealt with in time order, counted in millionths of a shot. Of those that are due at
  the same time, the one with the lowest house number goes first, then the lowest other house
  number, and walls after people. One that's caused by another comes after it.
- Hank and Iris need two different green pucks. The first only tempts them, and someone who is
  tempted passes nothing on.
- Grandma never turns. She cures anyone who bumps her.
- The diagram has exactly the changes that occurred, and the puzzle is judged from the same list.

The brief left these open, so they're this game's own choices:

- Grandma doesn't move. She cures Gus too, who can still be shot, and can catch it back. She also
  makes a tempted neighbor start over.
- Being tempted and being cured are changes, so they're in the diagram, but only turning green
  counts toward the order.
- The people in the order have to turn in exactly that order and no more often, and anyone who is to
  be spared mustn't turn. The others are free. A win doesn't need its people to stay green, since a
  cure doesn't undo a place that's been filled.
- A shot is judged once its pucks have stopped, so a late bump can spoil it. A win is saved only
  then, so reloading or changing puzzle sooner loses it. A reload also forgets an unfinished
  attempt.
- You get par plus two shots. A win within par is three stars, and each extra shot costs one. Stars
  count shots and nothing else, so hints and taking back are free.
- A bounce comes on the last millionth before the touch, which shifts a puck's new path by a hair.
  A graze is judged on the path that it really takes.
- If a shot reaches 2,000 impacts, the pucks stop where they are, and any bump that was still to
  come doesn't happen.
- A saved entry that isn't a whole number from 0 to 3 counts as no stars for that puzzle alone, and
  the next win drops it. A puzzle that's listed twice gets the better entry. Saved text that can't
  be read at all counts as no stars, and the next win copies it to the key `green-with-envy.unread`.
- The game is silent while Sound is off, though notes that were already struck ring out.
- A number always means the same puzzle, so addresses and saved stars stay good. The streets are
  found by playing them, so a change to the physics or the rules can break this.

## Making a puzzle

"Make a puzzle", in the picker, opens a workshop with Gus alone on the street.

- A place is two whole numbers, across and down from the middle of a circle of radius 300. Gus
  starts at (0, 300). The other eight can each stand once, at most 270 from the middle and at least
  56 from every other puck.
- The order and those to be spared have eight entries at most between them. Anyone on the street but
  Grandma can be listed. The order may repeat people, and nobody is in both. Removing someone takes
  them out of the goal.
- A title has up to 40 characters, and is "My street" if it's blank. A story has up to 200. Both are
  plain text.
- An edit that breaks a rule is refused with the reason, and changes nothing.
- Once the order has someone in it, "Try it" gives four shots, with no hint and no stars. A win sets
  the par and gives the link, and only a shorter win replaces it. Changing a place or the goal
  withdraws both. Changing the words keeps the par, and updates the link.
- In a trial, "Make this the goal" is offered once a shot has stopped, if anyone has turned green,
  however the attempt stands. The order becomes those who turned green, as the diagram lists them,
  repeats included. The spared stay so, unless they turned. The attempt counts as the maker's win,
  and the workshop opens with the new goal, its par and its link. If the goal comes out as it was,
  the earlier win stays unless this one is shorter.
- A puzzle is saved in the browser from its first edit, with its win, and is listed under "My
  puzzles". Deleting one asks first. One that's damaged in storage costs no other.
- If the browser refuses to read your puzzles, the workshop, a trial's address and "My puzzles" say
  so, and offer to try again. Numbered puzzles and links still play.
- A link holds the whole puzzle, so nothing that its maker does later affects it. It plays like any
  other, with the maker's shots behind the light bulb, and leads on to the first unsolved puzzle.
  Opening one adds nothing to "My puzzles".
- A shared puzzle's stars belong to its places, goal and par. They don't count toward the 36, or
  toward any other puzzle.
- A link is damaged if it's cut short, breaks the building rules, or doesn't hold one to four shots
  of which the last wins. The page says so, offers the first unsolved puzzle, and saves nothing.

The tickets left these open, so they're this game's own choices:

- Those who aren't on the street wait at their houses. Dragging someone out adds them, and dragging
  them home removes them. Only the drop is an edit. A typed place counts once Add or Move is
  pressed.
- An edit that leaves the places and the goal as they were keeps the par. Moving someone away and
  back doesn't.
- A character is a Unicode code point, so 🌿 is one and a flag is two. Line breaks and runs of spaces
  are kept, and show as one space.
- Nobody is spared twice, and the spared are listed by house number.
- The workshop and the trial have addresses, so Back and a reload work. Only `?shared=…` is for
  sending. A link that has lost even that word is an address that names no puzzle.
- A saved puzzle that can't be read is listed as damaged, and left as it is until it's deleted. One
  whose saved shots don't win is "Not won yet".
- Until your puzzles have been read, none can be made, edited, tried or deleted. That includes a
  read that's refused after another tab's edit, which also ends the attempt in a trial.
- Deleting the puzzle that's open leaves an empty workshop. If another tab edits the one that's
  being tried, the trial starts over.
- "Make this the goal" is refused if the chain and those who are still spared come to more than
  eight entries. The reason shows beside the button, and the attempt stays as it is.
- A chain's par counts the shots up to the last that turned someone, since that's the one that wins.
  Any after it are dropped. Back in the workshop, the focus is on "Copy link".

These must always hold:

- A saved puzzle is only ever changed by your edits to what you were shown of it, your wins, or your
  deleting it. Nothing replaces or erases one that the page hasn't read.
- The stars that you see are the stars that you earned.
- Every link that the workshop gives opens exactly the puzzle that was built.
- Every shared puzzle that opens can be won at its par, by following the light bulb.
- Every numbered puzzle keeps its address, layout, goal, par and stars, and the light bulb wins it.
- The order that "Make this the goal" sets is exactly the diagram's list of who turned green.
- That button changes nobody's starting place, none of the words, no other puzzle and no stars.

## What's proved

These hold for every input, and say nothing of a call that panics. Most are in site/src/rules. They
cover the rules, and not the page around them. It's only tested that each control uses the right
rule on the right puzzle, and that the page draws and saves what the rule gives.

- **Spreading** (envy.stet). The changes are exactly those that the rules give for the collisions,
  in time order. Only a green puck passes envy on, only Grandma cures, Grandma never changes, and
  Hank and Iris turn only after bumps from two different green pucks.
- **Order** (physics.stet). All through a shot, each impact is the earliest of all that are due,
  with ties settled as above. None is left out short of the limit on impacts, only the pucks in an
  impact change course, and a shot always ends. Pucks slide straight from one impact to the next,
  and stop where they've got to. Whether and when two things touch, and how they bounce, are only
  tested.
- **Shots** (attempt.stet). A shot starts where the last one ended, and strikes only Gus, with the
  aim that was given. Earlier shots stand, and the history has exactly the shots' collisions between
  pucks. Turning an aim into a direction and a distance is only tested, and so is taking back.
- **Judging** (judge.stet, attempt.stet). Only the people that the goal names count. A puzzle is
  solved exactly when they've turned green just as the order lists them, so a win turns nobody who
  was to be spared. It's spoiled exactly when one of them turns out of place, and the first to do so
  is blamed. Otherwise it stays open for as long as someone is green and a shot is left. An attempt
  that's over takes no more shots.
- **Replay** (attempt.stet). The changes for any moment are exactly those before it. Where the pucks
  are at that moment is only tested.
- **The diagram's layout** (diagram.stet). It has one branch for each change that it's given, in
  order, from the giver's latest change to the lane of whoever changed. A branch starts at the top
  only if its giver hasn't changed, and nobody has two lanes.
- **Stars** (attempt.stet, progress.stet). A win gets three stars within par, two at par plus one,
  and one at par plus two. Anything else gets none, and so does a trial. Recording a result keeps
  the better score for that puzzle, and changes no other's, numbered or shared. Two shared puzzles
  have their stars in common exactly when their places, goal and par are the same (challenge.stet).
  The search for the first unsolved puzzle finds it, if there is one. Reading saved stars is only
  tested.
- **Building** (layout.stet, draft.stet). Every puzzle that's built keeps the rules for places,
  entries and words. One from a link or from storage is checked against them each time it's read.
  Placing, listing or sparing someone, or setting the words, is refused exactly when it would break
  a rule, and a refused edit changes nothing. Removing someone takes them out of the goal.
  Rearranging the goal is only tested, and so is turning a drag or typed text into a place.
- **A maker's win** (draft.stet). An edit to the places or the goal withdraws the win, and new words
  keep its shots. Winning again never replaces it with a win that isn't shorter. That a shorter one
  does replace it is only tested.
- **"Make this the goal"** (draft.stet). The order becomes exactly those who turned green in the
  attempt, and what happened meets the new goal. The spared stay so unless they turned, and the
  places and words are unchanged. It's refused exactly when the goal would have over eight entries,
  and then nothing changes. Less is proved of the win: a new goal never gets shots that don't win
  it, and the same goal never swaps its win for one that's as long or longer. It's only tested that
  the attempt does become the win, what its par is, and that the same goal doesn't lose its win.
- **Links** (link.stet). A puzzle has a link exactly when its maker's shots win on the last of them,
  and that link holds the same words, places, goal and shots. Whatever opens is won at par by those
  shots, which is checked on every opening by playing them. It's only tested that the puzzle you
  then play has those words, places and goal, that a win in a trial passes that check, that a link
  that's cut short is refused, and that a link's text gets into an address and out again.
- **Deleting** (app.stet). The Delete button deletes only after a question was answered with yes.
- **Unread puzzles** (shelf.stet, app.stet). An edit, a win or a delete is saved only after a check
  that the puzzles have been read. It's only tested that the check notices a refused read, and that
  nothing else erases a saved puzzle or writes over it.

The compiler also checks that only a shot saves stars, that only a shot or "Make this the goal"
records a maker's win, and that nothing else writes to the storage that has the stars but the sound
switch (app.stet). The player's puzzles are kept apart, in IndexedDB. It checks that every sound
goes through the one function that looks at that switch (app.stet, package.stet). A goal can't both
ask for someone and spare them, which is checked as each goal is made.

## What's only tested

- The geometry: shots and ties that were worked out by hand, and random crowds, in which Grandma
  stays put and pucks never overlap, leave the street or gain energy. The limit of 2,000 impacts.
  That any two pucks miss in a graze, and collide if they'd come two billionths closer.
- That every puzzle and all 500 streets can be solved at par, with some room for error, and that
  each number still has the title, layout, goal and par that it was released with. A script in test/
  checks those again as JavaScript, which is what players run.
- That stars are saved in the same form as before, and only when a winning shot ends. That each
  puzzle keeps its stars among generated entries, sound and damaged.
- All that the page shows and does: colors, the diagram's lines and words, verdicts, dragging, keys,
  replay and interrupted shots. On each of the twelve puzzles, a run of random moves is compared
  with the proved rules. After every event in a page test, the attempt has to be at the chosen
  puzzle, the address has to lead there, and the moment on show has to be within the attempt
  (game.stet).
- That every row of the diagram can be read, with two to nine people in it, in six windows. That it
  has room for three rows under the longest words and goals, in 21.
- That the street fits in windows of many shapes, and comes into view when a key aims. What's in
  view as a puzzle opens and ends, in wide windows of 16 shapes.
- The workshop, by mouse, finger and keys alone. Saving, listing and deleting puzzles, with damaged
  ones, full storage, refused reads and two tabs at once. That links and their stars are written as
  they first were.
- "Make this the goal", by mouse, finger and keys alone, and that random chains give links that win.
- That the workshop, and a player's puzzle with the longest words and goal, fit the same windows.
- That the screens fit with fonts of 16, 19, 20 and 24 pixels, and with both kinds of scroll bar.
- That only earned stars are solid, and that words keep their contrast in forced colors, which are
  emulated.
- That no note is played while Sound is off, and which notes a win plays while it's on.

Nothing checks how the notes sound, or how the animations look.

## The code

site/src/rules has no vars or views. A shot is worked out in full there, as a list of collisions and
then a list of changes. game.stet moves a clock through the result, and site/src/views draws it. A
puck has no color of its own, since that's read from the list of changes. workshop.stet makes edits
to a puzzle on shelf.stet, which saves them. stars.stet keeps the stars, and addresses.stet works out
what an address leads to.

A page test can't set the browser's font, its scroll bars or forced colors, or refuse a read. So
scripts in test/ try those on the built site, in Chromium, which is found on PATH or by CHROME_PATH.

The page uses Stet's look, icons, dialog, tooltips, shortcuts and extra/sortable. It leaves these:

- extra/tree_view, because the diagram isn't a tree of rows to open and close: a stubborn neighbor
  has two givers, and the rows have to stay in time order.
- Toasts, because a refusal belongs beside its field, and a title that's too long would raise one
  for each key.
- MultiSelect, because the order repeats people, and the few who can be spared fit in a row.
- extra/sortable's dragging for the street, because a finger would have to rest before each drag.
- extra/data_table, because "My puzzles" is a grid of maps like the rest of the picker.
