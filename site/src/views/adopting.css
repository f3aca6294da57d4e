/* In dark mode a button is the color of its panel. */
.adopt { flex-grow: 1; border: 1px solid light-dark(transparent, #55594e) }
.alert { flex-basis: 100%; margin: 0; padding: 0.4rem 0.6rem }
