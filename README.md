# Green With Envy

Gus has a new lawn mower, and envy spreads on contact. Shoot his puck into the cul-de-sac, and turn
the neighbors green in the order that the puzzle asks for. A branching diagram then shows who passed
it to whom. There are twelve puzzles that teach the game, and 500 generated streets after them.

It's a web page in HTML and SVG, written in Stet. Stet's pages are experimental, and this one has
only been tried in Chromium. Running it needs Node 22.15 or later.

    stet run --watch    # serves the game, and prints its address
    stet prove          # proves the claims
    stet test           # runs the tests, some of them in Chromium
    stet release        # writes the site to site/dist

## Playing

Drag back anywhere on the street and let go, or use the sliders, or the arrow keys and Space. Click
a row of the diagram to see that collision again. The light bulb lines up a shot that works, and
starts over if you've strayed from its plan. Your best stars are kept in the browser, and each
puzzle has its own address, such as `?street=42`.

## The rules

- Colors change only when two pucks collide. A green puck turns whoever it touches.
- Collisions are dealt with in time order, counted in millionths of a shot. Of those that are due at
  the same time, the one with the lowest house number goes first, then the lowest other house
  number, and walls after people. One that's caused by another comes after it.
- Hank and Iris need two different green pucks. The first only tempts them, and someone who is
  tempted passes nothing on.
- Grandma never turns. She cures anyone who bumps her.
- The diagram has exactly the changes that occurred, and the puzzle is judged from the same list.

The brief left these open, so they're this game's own choices:

- Grandma doesn't move. She cures Gus too, who can still be shot, and can catch it back. She also
  makes a tempted neighbor start over.
- Being tempted and being cured are changes, so they're in the diagram, but only turning green
  counts toward the order.
- The people in the order have to turn in exactly that order and no more often, and anyone who is to
  be spared mustn't turn. The others are free. A cure doesn't undo a place that's been filled.
- A shot is judged once its pucks have stopped, so a late bump can spoil it.
- You get par plus two shots. A win within par is three stars, and each extra shot costs one.
- If a shot reaches 2,000 impacts, the pucks stop where they are.

## What's proved

These hold for every input. The claims are in site/src/rules.

- **Spreading** (envy.stet). Every change belongs to a collision between those two people, and the
  changes are in time order. Each collision leaves both people in the mood that the rules give, and
  everyone else as they were. Only a green puck passes envy on, only Grandma cures, Grandma never
  changes, and a stubborn neighbor turns only after a different puck has tempted them.
- **Order** (physics.stet, attempt.stet). Given the collisions that are coming, the one that's
  picked is the earliest, with ties settled as above. A shot always ends, its impacts are in time
  order, and just those between two pucks are added to the history. Finding the collisions is only
  tested.
- **Judging** (judge.stet, attempt.stet). A puzzle is solved exactly when the list's turnings of the
  people that it names are the order. An attempt that's over takes no more shots, and three stars
  means a win within par.
- **The diagram's layout** (diagram.stet). It has one branch for each change that it's given, in
  order, from the lane of whoever caused the change to the lane of whoever changed. Drawing it is
  only tested.
- **Stars** (progress.stet). Recording a result never lowers a best score.

## What's only tested

- The geometry: shots that were worked out by hand, a dead heat, and random crowds, in which pucks
  never overlap, leave the street or gain energy.
- That every puzzle and all 500 streets can be solved at par, with some room for error.
- All that the page shows and does: colors, the diagram's lines and words, verdicts, dragging, keys,
  replay, interrupted shots and saved stars.

Nothing checks how it sounds, or how the animations look.

## The code

site/src/rules has no vars or views. A shot is worked out in full there, as a list of collisions and
then a list of changes. game.stet moves a clock through the result, and site/src/views draws it. A
puck has no color of its own, since that's read from the list of changes.

The page uses Stet's look, icons, dialog, tooltips and shortcuts. It leaves extra/tree_view, because
the diagram isn't a tree of rows to open and close: a stubborn neighbor has two givers, and the rows
have to stay in time order.
