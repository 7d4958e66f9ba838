@import "stet/look";
@import "./layouts.css";

@palette { color: #d9b25f }

/* The ball is at night, so the page is dark on every device. */
:root {
  color-scheme: dark;
  --font-heading: "Iowan Old Style", "Palatino Linotype", Palatino, "Liberation Serif", serif;
  --background: light-dark(white, #100c1f);
  --card: light-dark(white, #1a1530);
  --popover: light-dark(white, #1f1938);
  --border: #372e55;
  --foreground: light-dark(black, #f6efe0);
  --muted-foreground: light-dark(#555, #b5abc9);
  --brass: #d0a650;
  --brass-light: #f3d88f;
  --brass-dark: #7d5f2b;
}

html {
  min-height: 100%;
  background: radial-gradient(90rem 45rem at 40% 100%, #3a1c3c, transparent) var(--background);
}

body { background: none; }

/* Anything that belongs to a clerk takes its colors from one of these. */
.rose { --clerk: #ff8aa5; --wax: #b82350; }
.azure { --clerk: #66ccff; --wax: #1563ab; }

main { background: none; }
h1 { margin: 0; color: var(--brass-light); font-size: 2.1rem; line-height: 1.2; }
h2 { font-family: var(--font-heading); }
dialog h2 { color: var(--brass-light); font-size: 1.6rem; }
h1 em { font-size: 0.7em; font-weight: 400; }

/* The upsets, the ledger and the primer have the same kind of heading. */
.below-desk header {
  display: flex;
  align-items: center;
  justify-content: space-between;
  margin-bottom: 0.3rem;
}

.below-desk h2 { margin: 0; color: var(--brass-light); font-size: 1.15rem; }

/* This protects a second press on "Show me", which makes the desk taller. If the browser scrolled
   to keep the ledger still, the buttons that drop gates would slide up under the pointer. */
.below-desk:has(.with-slips) { overflow-anchor: none; }

@media (prefers-reduced-motion: reduce) {
  * { animation: none !important; transition: none !important; }
}

#machine {
  display: block;
  width: 100%;
  user-select: none;
  touch-action: manipulation;
  -webkit-tap-highlight-color: transparent;
}

#machine:focus:not(:focus-visible) { outline: none; }

:where(.drawing text) {
  font-family: var(--font-heading);
  font-weight: 700;
  text-anchor: middle;
  dominant-baseline: central;
}
