.game {
  --board-size: clamp(26rem, min(100dvh - 5.5rem, 100vw - 31rem), max(62rem, 60dvh));
  width: fit-content;
  margin-inline: auto;
  padding: 0 1.25rem 1rem;
}

header { display: flex; align-items: center; gap: 0.27rem; height: 4.25rem }
h1 { margin: 0 auto 0 0; color: var(--primary-text); font-size: 2rem; white-space: nowrap }
h1 span { color: var(--foreground); font-size: 0.75em; font-style: italic; font-weight: 400 }

main {
  display: grid;
  grid-template:
    "stage brief" auto
    "stage side" minmax(0, 1fr) / var(--board-size) 27rem;
  gap: 0.75rem 1.5rem;
  min-height: max(var(--board-size), 38rem);
  max-height: calc(100dvh - 5.5rem);
}

.brief { grid-area: brief }
.brief :global(.story) { max-height: calc(100dvh - 36rem); overflow-y: auto } /* A player’s can be long. */

/* The street has to fit the window, since a finger on it aims and can't scroll. */
.stage { grid-area: stage; position: relative; place-self: start center; width: min(100%, 100svh - 1rem) }

.prompt {
  position: absolute;
  inset: auto 1.5% 4% 61%;
  margin: 0;
  padding: 0.5em 0.75em;
  width: fit-content;
  max-width: 11em;
  border-radius: 0.25em 1em 1em;
  background: var(--ink);
  color: white;
  font-size: clamp(0.7rem, 2vmin, 0.95rem);
  font-weight: 600;
  line-height: 1.25;
  pointer-events: none;
}

.side {
  grid-area: side;
  display: flex;
  flex-direction: column;
  gap: 0.75rem;
  overflow-y: auto;
  scrollbar-width: thin;
}

.panel { padding: 0.75rem 1rem }

/* The controls and the verdict take turns here, and the diagram below shouldn't jump. */
.shot { display: grid; flex: none; align-items: center; min-height: 8.5rem }

/* The diagram gives way until it's down to its heading and three rows, and then the side scrolls. */
.story-so-far {
  display: flex;
  flex: 1 1 auto;
  flex-direction: column;
  gap: 0.27rem;
  min-height: calc(4.75rem + 3 * var(--row-height));
}

.story-heading { display: flex; align-items: center; gap: 0.25rem }
.story-heading :global(input) { width: 7rem; min-width: 0 }
h3 { margin: 0 auto 0 0; font: 700 1.05rem var(--font-heading) }

/* The layout is sized by the player’s font, so the windows at which it changes are too. */
@media (max-width: 57.5em) {
  .game { width: auto; max-width: 40rem; padding-inline: 0.5rem }
  header { height: 3.25rem }
  h1 { font-size: clamp(1rem, 5.4vw, 1.4rem); white-space: normal }
  main { grid-template: "brief" "stage" "side" / minmax(0, 1fr); min-height: 0; max-height: none }
  .brief :global(.story) { max-height: none }
  .panel { padding-inline: 0.6rem }
}

/* In a small wide window, the street stays put while the column beside it scrolls. The page itself
   doesn't scroll, since Back or a reload would then open a puzzle part of the way down. */
@media (orientation: landscape) and (min-width: 40em) and ((max-width: 62em) or (height < 43.25em)) {
  .game { width: auto; max-width: calc(100dvh + 25rem); padding: 0 }
  header { height: 3.25rem; padding-inline: 0.5rem }
  h1 { font-size: 1.4rem }

  main {
    grid-template:
      "stage brief" auto
      "stage side" 1fr / min(100dvh - 4rem, 100% - 18rem, 58%) minmax(0, 1fr);
    gap: 0.5rem;
    height: calc(100dvh - 3.25rem);
    min-height: 0;
    max-height: none;
    padding: 0 0.5rem 0.5rem;
    overflow-y: auto;
    scrollbar-width: thin;
  }

  .brief { --portrait-size: 2rem }
  .brief :global(.story) { max-height: calc(100dvh - 25rem) }
  .stage { position: sticky; top: 0 }
  .stage :global(.board) { box-shadow: none } /* It would be cut off. */
  .side { gap: 0.5rem; overflow-y: visible }
  .panel { padding: 0.5rem 0.6rem }
  .story-so-far { min-height: auto }
}

/* If it's short too, the story goes below the controls. */
@media (orientation: landscape) and (min-width: 40em) and (max-height: 31.5em) {
  main { grid-template-areas: none; grid-template-rows: repeat(5, max-content) 1fr; row-gap: 0 }
  .brief, .side { display: contents }
  .stage { grid-area: 1 / 1 / -1 }
  .brief :global(.goal), .brief :global(.next-step) { margin-block: 0.5rem }
  .brief :global(.story) { order: 1; max-height: none; margin-block: 0.5rem }
  .story-so-far { order: 2 }
}
