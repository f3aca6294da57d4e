.help { width: min(46rem, 100vw - 1.5rem); max-width: none }
.top { display: flex; align-items: center; justify-content: space-between }
h2 { margin: 0; font: 700 1.6rem var(--font-heading) }
.halves { display: grid; grid-template-columns: 1fr 13rem; gap: 2rem; margin-block: 0.75rem }
ul { --portrait-size: 3rem; display: grid; gap: 0.9rem; margin: 0; padding: 0; list-style: none }
li { display: flex; align-items: center; gap: 0.9rem; margin: 0 }
p { margin: 1rem 0 0; color: var(--muted-foreground) }

@media (max-width: 40em) {
  .halves { grid-template-columns: 1fr }
}
