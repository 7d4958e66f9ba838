@import "stet/look";

@palette { color: #d9b25f }

/* The ball is at night, so the page is dark on every device. */
:root {
  color-scheme: dark;
  --font-heading: "Iowan Old Style", "Palatino Linotype", Palatino, "Liberation Serif", serif;
  --background: #100c1f;
  --card: #1a1530;
  --popover: #1f1938;
  --border: #372e55;
  --foreground: #f6efe0;
  --muted-foreground: #b5abc9;
  --brass: #d0a650;
  --brass-light: #f3d88f;
  --brass-dark: #7d5f2b;
}

body {
  min-height: 100dvh;
  background: radial-gradient(90rem 45rem at 40% 100%, #3a1c3c, transparent) var(--background);
}

/* Anything that belongs to a clerk takes its colors from one of these. */
.rose { --clerk: #ff8aa5; --wax: #b82350; }
.azure { --clerk: #66ccff; --wax: #1563ab; }

#machine { display: block; width: min(100%, 96dvh); }
:where(#machine text) { font-family: var(--font-heading); font-weight: 700; text-anchor: middle; dominant-baseline: central; }
