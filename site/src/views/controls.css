.controls { display: grid; gap: 0.5rem }
.sliders { display: grid; grid-template-columns: auto 1fr 3.5rem; align-items: center; gap: 0.25rem 0.75rem }
.sliders input { width: 100%; min-width: 0 }
.figure { text-align: end; font-variant-numeric: tabular-nums }
.buttons { display: flex; align-items: center; gap: 0.25rem }
.buttons .primary { min-width: 6.5rem }
.shots-left { margin-inline: 0.5rem auto; color: var(--muted-foreground); white-space: nowrap }
