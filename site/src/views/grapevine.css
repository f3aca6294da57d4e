.vine { display: flex; align-items: start; min-height: var(--row-height); overflow: auto }

/* The words take all the width that they need, and the picture gives way. */
.picture { flex: 0 1 auto; min-width: 0; font-size: 1rem }
.picture svg { overflow: visible }
ol { flex: 1 0 auto; margin: 0; padding: 0; list-style: none }
li { height: var(--row-height); margin: 0 }

.step {
  display: grid;
  place-content: center start;
  gap: 0;
  width: 100%;
  height: 100%;
  padding: 0 0.25rem;
  border-radius: 8px;
  line-height: 1.2;
  text-align: start;
  white-space: nowrap;
}

b { font-size: 0.8rem }
small { color: var(--muted-foreground); font-size: 0.75rem }
.slip b { color: var(--slip) }

.to-green { color: #4aa821 }
.to-tempted { color: #d9a514 }
.to-content { color: #e5709a }
marker path { fill: currentColor }
.branch { fill: none; stroke: currentColor; stroke-width: 3 }
.branch.to-tempted { stroke-dasharray: 5 3 }
.thread { stroke: var(--muted-foreground); stroke-width: 1.5; stroke-dasharray: 2 4 }
.node > circle { fill: rgb(0 0 0 / 0.3) }
.to-come { opacity: 0.45 }
.waiting { margin: auto; padding: 1rem 2rem; color: var(--muted-foreground); text-align: center }
