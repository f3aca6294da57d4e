.picker { width: min(54rem, 100vw - 1.5rem); max-width: none }
.top { display: flex; align-items: center; gap: 1rem }
h2 { margin: 0 auto 0 0; font: 700 1.6rem var(--font-heading) }
.total { color: var(--muted-foreground) }

ol {
  display: grid;
  grid-template-columns: repeat(auto-fill, minmax(7.5rem, 1fr));
  gap: 0.5rem;
  margin: 0.5rem 0 1rem;
  padding: 0;
  list-style: none;
}

li { margin: 0 }

a {
  display: grid;
  grid-template-rows: auto 1fr auto;
  justify-items: center;
  gap: 0.35rem;
  height: 100%;
  padding: 0.6rem 0.4rem;
  border: 2px solid transparent;
  border-radius: 12px;
  color: inherit;
  font-size: 0.8rem;
  line-height: 1.2;
  text-align: center;
  text-decoration: none;
}

a:hover { background: var(--muted) }
a[aria-current] { border-color: var(--primary) }
.plan { width: 6.25rem }
.plan > path { fill: #494e5c }

.more { display: flex; flex-wrap: wrap; align-items: center; justify-content: space-between; gap: 0.5rem 1rem }
.more p { margin: 0 }
.more + .more { margin-top: 1rem; padding-top: 1rem; border-top: 1px solid var(--border) }
h3 { margin: 0; font: 700 1.25rem var(--font-heading) }
.mine { margin-bottom: 0; outline: none }
.mine li { position: relative }
.mine b { overflow-wrap: anywhere }
.mine button { position: absolute; inset: 0 0 auto auto }
.mine small, .none-yet { margin: 0; color: var(--muted-foreground) }

/* The look would fill the open puzzle with the highlight. Here a border marks it, as it does otherwise. */
@media (forced-colors: active) {
  a { border-color: Canvas }
  a[aria-current] { border-color: Highlight; background: none; forced-color-adjust: auto }
}
