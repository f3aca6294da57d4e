.caption {
  display: flex;
  align-items: center;
  gap: 0.5rem;
  margin: 0;
  color: var(--muted-foreground);
  font-size: 0.75rem;
  font-weight: 600;
  letter-spacing: 0.06em;
  text-transform: uppercase;
}

.back { margin-inline-start: auto; letter-spacing: 0; text-transform: none }
h2 { margin: 0; font: 700 1.6rem/1.2 var(--font-heading) }
h2, .story { overflow-wrap: anywhere }
h2.long { font-size: 1.2rem }
.story { margin: 0.25rem 0 0.75rem; font-size: 0.95rem }

.goal { display: flex; gap: 1.25rem }
ol, ul { display: flex; min-width: 0; margin: 0; padding: 0; list-style: none }
ul { padding-inline-start: 1.25rem; border-inline-start: 1px solid var(--border) }
li { position: relative; display: grid; justify-items: center; margin: 0; font-size: 0.8rem; font-weight: 600 }

/* Seven have to fit the narrowest window, beside a scroll bar. */
ol li { flex: 0 1 4.25rem; width: 4.25rem; min-width: var(--portrait-size, 2.5rem) }

ol li + li::before {
  content: "›";
  position: absolute;
  inset: 0.2rem auto auto -0.2rem;
  color: var(--muted-foreground);
  font-size: 1.3rem;
}

.mark {
  position: absolute;
  inset: -0.25rem auto auto min(50% + 0.35rem, 100% - 1.15rem);
  display: grid;
  place-items: center;
  width: 1.15rem;
  height: 1.15rem;
  border-radius: 50%;
  background: white;
  box-shadow: 0 1px 2px rgb(0 0 0 / 0.4);
  color: var(--ink);
  font-size: 0.75rem;
  line-height: 1;
}

.mark :global(svg) { width: 0.8rem; height: 0.8rem; stroke-width: 4 }
[aria-current] .mark { background: var(--gold) }
.done .mark { background: var(--envy-dark); color: white }
ul .mark { background: var(--alarm); color: white }

/* Here everyone gets an equal share of one row. */
.crowded { gap: 0.25rem }
.crowded ul { padding-inline-start: 0.25rem }
.crowded li { flex: 0 1 4.25rem; grid-template-columns: minmax(0, 1fr); align-content: start; width: 4.25rem; min-width: 0 }
.crowded li :global(.portrait) { max-width: 100% }
.crowded .who { line-height: 1.15; text-align: center }

@media (max-width: 57.5em), (max-height: 31.5em) {
  h2 { font-size: 1.3rem }
  h2.long { font-size: 1rem }
  .story { font-size: 0.875rem }
  .crowded .who { font-size: 0.68rem }
}

@media (max-width: 22.5em) {
  .goal { gap: 0.25rem }
  .goal:not(.crowded) ul { flex: none; padding-inline-start: 0.25rem }
}
