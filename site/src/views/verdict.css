.verdict { --star-size: 1.6rem; display: grid; gap: 0.4rem }
.heading { display: flex; align-items: center; justify-content: space-between }
h3 { margin: 0; color: var(--slip); font: 700 1.35rem/1.2 var(--font-heading) }
.won h3 { color: var(--primary-text) }
p { margin: 0 0 0.2rem }

/* Only an earned star is solid, since a theme may make them all one color. */
.stars { display: inline-flex; gap: 2px; color: var(--input) }
.stars span { display: flex }
.stars :global(svg) { width: var(--star-size, 1rem); height: var(--star-size, 1rem) }
.earned { color: var(--gold) }
.earned :global(svg) { fill: currentColor }

@media (prefers-reduced-motion: no-preference) {
  .verdict .earned { animation: pop 0.45s backwards }
  .verdict .earned:nth-child(2) { animation-delay: 0.15s }
  .verdict .earned:nth-child(3) { animation-delay: 0.3s }
}

@keyframes pop {
  from { scale: 0; rotate: -90deg }
  70% { scale: 1.35 }
}
