@import "stet/look";

@palette { color: #d9b25f }

/* The ball is at night, so the page is dark on every device. */
:root {
  color-scheme: dark;
  --font-heading: "Iowan Old Style", "Palatino Linotype", Palatino, "Liberation Serif", serif;
  --background: light-dark(white, #100c1f);
  --card: light-dark(white, #1a1530);
  --popover: light-dark(white, #1f1938);
  --border: #372e55;
  --foreground: light-dark(black, #f6efe0);
  --muted-foreground: light-dark(#555, #b5abc9);
  --brass: #d0a650;
  --brass-light: #f3d88f;
  --brass-dark: #7d5f2b;
}

html {
  min-height: 100%;
  background: radial-gradient(90rem 45rem at 40% 100%, #3a1c3c, transparent) var(--background);
}

body { background: none; }

/* Anything that belongs to a clerk takes its colors from one of these. */
.rose { --clerk: #ff8aa5; --wax: #b82350; }
.azure { --clerk: #66ccff; --wax: #1563ab; }

main {
  display: grid;
  grid-template:
    "stage header" auto
    "stage score" auto
    "stage desk" auto
    "stage notes" 1fr
    / minmax(0, max(34rem, 100dvh - 2.75rem)) 24rem;
  justify-content: center;
  gap: 0.8rem 2rem;
  padding: 1rem 1.25rem;
  background: none;
}

main > header { grid-area: header; }
h1 { margin: 0; color: var(--brass-light); font-size: 2.1rem; line-height: 1.2; }
h2 { font-family: var(--font-heading); }
dialog h2 { color: var(--brass-light); font-size: 1.6rem; }
h1 em { font-size: 0.7em; font-weight: 400; }
.stage { grid-area: stage; position: sticky; top: 1rem; align-self: start; }

@media (width < 56rem) {
  main {
    grid-template: "header" "score" "stage" "desk" "notes" / minmax(0, 40rem);
    gap: 0.6rem;
    padding: 0.6rem 0.5rem;
  }

  h1 { font-size: 1.6rem; }
  .stage { position: relative; top: 0; }
}

/* On a sideways phone, the machine is as tall as there's room for, and the rest scrolls beside it.
   A taller phone is told from a small window by its touch screen. */
@media (height < 32rem) and (width >= 35.5rem),
  (pointer: coarse) and (orientation: landscape) and (width >= 35.5rem)
    and ((width < 56rem) or (height < 36rem)) {
  main {
    grid-template:
      "stage header" auto
      "stage score" auto
      "stage desk" auto
      "stage notes" 1fr
      / minmax(0, calc((100dvh - 1rem) * 860 / 870)) minmax(19rem, 1fr);
    gap: 0.5rem 1rem;
    max-width: 56rem;
    margin-inline: auto;
    padding: 0.5rem;
  }

  h1 { font-size: 1.6rem; }
  .stage { position: sticky; top: 0.5rem; }
}

@media (orientation: landscape) and (35.5rem <= width < 40rem) {
  main { column-gap: 0.5rem; }
}

/* The lowest screens have room for the title or the notice of a lost game, but not both. */
@media (height < 24rem) and (width >= 35.5rem) {
  header:has(.notice) h1 { display: none; }
}

@media (prefers-reduced-motion: reduce) {
  * { animation: none !important; transition: none !important; }
}

#machine {
  display: block;
  width: 100%;
  user-select: none;
  touch-action: manipulation;
  -webkit-tap-highlight-color: transparent;
}

#machine:focus:not(:focus-visible) { outline: none; }

:where(.drawing text) {
  font-family: var(--font-heading);
  font-weight: 700;
  text-anchor: middle;
  dominant-baseline: central;
}
