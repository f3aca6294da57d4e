/* Among buttons, it takes a line of its own. */
.alert { flex-basis: 100%; margin: 0; padding: 0.4rem 0.6rem }
