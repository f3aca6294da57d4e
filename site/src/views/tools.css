.next-step { display: grid; grid-template-columns: auto minmax(0, 1fr); align-items: center; gap: 0.5rem; margin-top: 0.4rem }
.next-step p { margin: 0; color: var(--muted-foreground); font-size: 0.8rem; line-height: 1.2 }

.tools {
  display: grid;
  grid-template-columns: minmax(0, 1fr);
  align-content: start;
  gap: 0.75rem;
  min-height: 0;
  overflow-y: auto;
  scrollbar-width: thin;
}

.tool { display: grid; grid-template-columns: minmax(0, 1fr); gap: 0.5rem; padding: 0.75rem }
.tool :global(button:not(.plain, .ghost, li > *)) { border: var(--button-border) }

h3 { margin: 0; font: 700 1.05rem var(--font-heading) }
label { gap: 0.1rem; font-size: 0.8rem }
input, textarea { width: 100%; min-width: 0; font-size: 1rem }

/* This lies over the street, so that nothing moves under the next drag. */
.reason-street {
  position: absolute;
  inset: auto 0.5rem 0.5rem;
  border: 2px solid var(--alarm);
  background: var(--card);
  pointer-events: none;
}
