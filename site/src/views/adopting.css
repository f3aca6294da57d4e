.adopt { flex-grow: 1; border: var(--button-border) }
.alert { flex-basis: 100%; margin: 0; padding: 0.4rem 0.6rem }
