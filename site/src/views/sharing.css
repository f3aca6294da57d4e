.sharing { position: relative; display: grid; grid-template-columns: minmax(0, 1fr) auto; gap: 0.35rem }
input { width: 100%; min-width: 0; color: var(--muted-foreground); text-overflow: ellipsis }
p { grid-column: 1 / -1; margin: 0; font-size: 0.8rem }
