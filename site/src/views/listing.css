h4 { margin: 0; color: var(--muted-foreground); font: 600 0.8rem var(--font-sans) }
.choices { display: flex; flex-wrap: wrap; gap: 0.3rem }
.choices [aria-pressed="true"] { background: var(--alarm); color: white }
.order { display: flex; flex-wrap: wrap; gap: 0.3rem }
.order :global(li) { gap: 0; padding: 0.1rem }
.entry { --portrait-size: 1.6rem; display: flex; align-items: center; gap: 0.25rem; font-size: 0.8rem; white-space: nowrap }
