/* Every window gets exactly one of four layouts: large, upright, small or short. What they all
   share comes first, and no layout undoes another. They're sized by the player’s font, so the
   windows at which they change are too. */

.game {
  --tall-header: 4.25rem;
  --low-header: 3.25rem;

  /* These are the large layout’s sizes. The street gets the room that the rest leaves, within
     limits. unopened.css uses --main-width in every layout. */
  --page-margin: 1.25rem;
  --gutter: 1.5rem;
  --side-width: 27rem;
  --height-left: calc(100dvh - var(--tall-header) - var(--page-margin));
  --width-left: calc(100vw - var(--side-width) - var(--gutter) - 2 * var(--page-margin));
  --board-size: clamp(26rem, min(var(--height-left), var(--width-left)), max(62rem, 60dvh));
  --main-width: calc(var(--board-size) + var(--gutter) + var(--side-width));

  margin-inline: auto;
}

header { display: flex; align-items: center; gap: 0.27rem }
h1 { margin: 0 auto 0 0; color: var(--primary-text) }
h1 span { color: var(--foreground); font-size: 0.75em; font-style: italic; font-weight: 400 }

main { display: grid }
.brief { grid-area: brief }
.brief :global(.story) { overflow-y: auto } /* A player’s can be long. */

/* The street has to fit the window, since a finger on it aims and can't scroll. */
.stage { grid-area: stage; place-self: start center; width: min(100%, 100svh - 1rem) }

.prompt {
  position: absolute;
  inset: auto 1.5% 4% 61%;
  margin: 0;
  padding: 0.5em 0.75em;
  width: fit-content;
  max-width: 11em;
  border-radius: 0.25em 1em 1em;
  background: var(--ink);
  color: white;
  font-size: clamp(0.7rem, 2vmin, 0.95rem);
  font-weight: 600;
  line-height: 1.25;
  pointer-events: none;
}

.side { grid-area: side; display: flex; flex-direction: column }

/* The controls and the verdict take turns here, and the diagram below shouldn't jump. */
.shot { display: grid; flex: none; align-items: center; min-height: 8.5rem }

.story-so-far { display: flex; flex: 1 1 auto; flex-direction: column; gap: 0.27rem }
.story-heading { display: flex; align-items: center; gap: 0.25rem }
.story-heading :global(input) { width: 7rem; min-width: 0 }
h3 { margin: 0 auto 0 0; font: 700 1.05rem var(--font-heading) }

/* Large and upright. This is every window but the small wide ones below. */
@media (orientation: portrait) or (width < 40em) or ((width > 62em) and (height >= 43.25em)) {
  main { gap: 0.75rem var(--gutter) }
  .stage { position: relative }
  .side { gap: 0.75rem; overflow-y: auto; scrollbar-width: thin }

  /* The diagram keeps room for three rows, and 4.75rem for its heading and padding. */
  .story-so-far { min-height: calc(4.75rem + 3 * var(--row-height)) }

  /* Large: the street is beside a column, whose diagram gives way before the column scrolls. */
  @media (width > 57.5em) {
    .game { width: fit-content; padding: 0 var(--page-margin) 1rem }
    header { height: var(--tall-header) }
    h1 { font-size: 2rem; white-space: nowrap }

    /* With the header and the padding, 38rem makes the 43.25em that a wide window needs. */
    main {
      grid-template:
        "stage brief" auto
        "stage side" minmax(0, 1fr) / var(--board-size) var(--side-width);
      min-height: max(var(--board-size), 38rem);
      max-height: var(--height-left);
    }

    /* This leaves room for the header, the title, the goal, the controls and three rows. */
    .brief :global(.story) { max-height: calc(100dvh - 36rem) }
    .panel { padding: 0.75rem 1rem }
  }

  /* Upright: everything is in one column, and the page scrolls. */
  @media (width <= 57.5em) {
    .game { max-width: 40rem; padding: 0 0.5rem 1rem }
    header { height: var(--low-header) }
    h1 { font-size: clamp(1rem, 5.4vw, 1.4rem) }
    main { grid-template: "brief" "stage" "side" / minmax(0, 1fr) }
    .panel { padding: 0.75rem 0.6rem }
  }
}

/* Small and short. The street stays put while the column beside it scrolls. The page itself doesn't
   scroll, since Back or a reload would then open a puzzle part of the way down. */
@media (orientation: landscape) and (width >= 40em) and ((width <= 62em) or (height < 43.25em)) {
  /* Beside a street that fills the height, this leaves a column about as wide as the large one. */
  .game { max-width: calc(100dvh + 25rem) }
  header { height: var(--low-header); padding-inline: 0.5rem }
  h1 { font-size: 1.4rem }

  /* The street leaves 4rem for the header and the padding, and at least 18rem for the column. */
  main {
    grid-template-columns: [stage-start] min(100dvh - 4rem, 100% - 18rem, 58%) [stage-end] minmax(0, 1fr);
    column-gap: 0.5rem;
    height: calc(100dvh - var(--low-header));
    padding: 0 0.5rem 0.5rem;
    overflow-y: auto;
    scrollbar-width: thin;
  }

  .brief { --portrait-size: 2rem }
  .stage { position: sticky; top: 0 }
  .stage :global(.board) { box-shadow: none } /* It would be cut off. */
  .panel { padding: 0.5rem 0.6rem }

  /* Small: the column is in the same order as the large one. */
  @media (height > 31.5em) {
    main { grid-template-areas: "stage brief" "stage side"; grid-template-rows: auto 1fr; row-gap: 0.5rem }

    /* This leaves room for the header, the title, the goal and the controls. */
    .brief :global(.story) { max-height: calc(100dvh - 25rem) }
    .side { gap: 0.5rem }
  }

  /* Short: the story goes below the controls, so each part of the column gets a row of its own. */
  @media (height <= 31.5em) {
    main { grid-template-rows: [stage-start] repeat(5, max-content) 1fr [stage-end] }
    .brief, .side { display: contents }
    .brief :global(.goal), .brief :global(.next-step) { margin-block: 0.5rem }
    .brief :global(.story) { order: 1; margin-block: 0.5rem }
    .story-so-far { order: 2 }
  }
}
