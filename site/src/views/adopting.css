.adopt { flex-grow: 1; border: var(--button-border) }
