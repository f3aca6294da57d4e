.unopened {
  --portrait-size: 5rem;
  display: grid;
  justify-items: center;
  gap: 0.75rem;
  width: var(--main-width); /* So the header stays as wide as it is over a puzzle. */
  max-width: 100%;
  padding-top: 10dvh;
  text-align: center;
}

h2 { margin: 0; font: 700 1.6rem/1.2 var(--font-heading) }
p { margin: 0; color: var(--muted-foreground) }
