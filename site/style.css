@import "stet/look";

@palette { color: #3d8b22; gray: warm }

:root {
  --background: light-dark(#f8f2e2, #1e211b);
  --card: light-dark(#fffdf6, #292d25);
  --font-heading: "Iowan Old Style", "Palatino Linotype", Georgia, "Liberation Serif", serif;
  --radius: 10px;
  --envy: #74dc3c;
  --envy-dark: #2f7d16;
  --cure: #f08fb0;
  --alarm: #d2382a;
  --gold: #f5b921;
  --ink: #2c2a28;
  --slip: light-dark(#b3301f, #ff9a8a);

  /* In dark mode a button is the color of its panel, and so needs an edge. */
  --button-border: 1px solid light-dark(transparent, #55594e);
}

.panel { border: 1px solid var(--border); border-radius: 14px; background: var(--card) }

/* This quotes a player's title, which may be one long word. */
dialog.confirm { overflow-wrap: anywhere }
