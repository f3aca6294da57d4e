.controls { display: grid; grid-template-columns: minmax(0, 1fr); gap: 0.5rem }
.sliders { display: grid; grid-template-columns: auto 1fr 3.5rem; align-items: center; gap: 0.25rem 0.75rem }
.sliders input { width: 100%; min-width: 0 }
.figure { text-align: end; font-variant-numeric: tabular-nums }
.buttons { display: flex; align-items: center; gap: 0.25rem }

/* Where room is short, Shoot narrows first, and then the count of shots wraps. */
.buttons .primary { flex: 1 1 0; min-width: min-content; max-width: 6.5rem }
.shots-left { margin-inline: 0.5rem auto; color: var(--muted-foreground); line-height: 1.1 }

@media (pointer: coarse) {
  .buttons { gap: 0 }
}
