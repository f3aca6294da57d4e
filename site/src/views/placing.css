.neighbors { --portrait-size: 2rem; display: grid; grid-template-columns: repeat(4, minmax(0, 1fr)); gap: 0.2rem }

.neighbor {
  display: grid;
  justify-content: center;
  justify-items: center;
  gap: 0;
  padding: 0.25rem 0;
  border: 2px solid transparent;
  border-radius: 10px;
  font-size: 0.8rem;
  line-height: 1.2;
  white-space: nowrap;
}

.neighbor[aria-pressed="true"] { border-color: var(--primary) }
.at-home :global(.portrait) { opacity: 0.45 }
small { color: var(--muted-foreground); font-size: 0.7rem }

form { display: grid; grid-template-columns: repeat(2, minmax(0, 1fr)) auto auto; align-items: end; gap: 0.35rem; margin: 0 }
label { gap: 0.1rem; font-size: 0.8rem }
input { width: 100%; min-width: 0; font-size: 1rem }
form button { align-self: end }
.hint { margin: 0; color: var(--muted-foreground); font-size: 0.8rem }

/* The look fills the chosen neighbor with the highlight, which has its own color for text. */
@media (forced-colors: active) {
  small { color: inherit }
}
