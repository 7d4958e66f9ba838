/* Every rule that depends on the screen's size is here. A rem is 16 pixels.

   There are three layouts, and the last that applies wins:

     Wide       The machine is beside everything else.          From 896 wide.
     Stacked    There's one column, as on an upright phone.     Under 896 wide.
     Sideways   The machine is as tall as the screen allows,    From 568 wide, and under 512 high.
                and the rest scrolls beside it.                 A touch screen gets it sooner.

   Whichever layout it is, the parts give up room in these steps:

     Compact    The scores and the desk shrink.                 Under 896 wide, or under 512 high.
     Small      The machine's numbers are enlarged.             Under 544 wide, or under 512 high.
     Low        The desk shrinks more while looking back.       From 568 wide, and under 512 high.
     Lower      The notice of a lost game replaces the title.   From 568 wide, and under 384 high.
     Lowest     The toolbar shrinks to keep to one row.         From 568 wide, and under 352 high.

   The other sheets come after this one, so a rule that overrides theirs begins with `main`. */

/* Wide */
main {
  display: grid;
  grid-template:
    "stage header" auto
    "stage score" auto
    "stage desk" auto
    "stage below" 1fr
    / minmax(0, max(34rem, 100dvh - 2.75rem)) 24rem;
  justify-content: center;
  gap: 0.8rem 2rem;
  padding: 1rem 1.25rem;
}

main > header { grid-area: header; }
.stage { grid-area: stage; position: sticky; top: 1rem; align-self: start; }
.below-desk { grid-area: below; display: flex; flex-direction: column; gap: 0.7rem; }

/* Stacked */
@media (width < 56rem) {
  main {
    grid-template: "header" "score" "stage" "desk" "below" / minmax(0, 40rem);
    gap: 0.6rem;
    padding: 0.6rem 0.5rem;
  }

  main h1 { font-size: 1.6rem; }
  .stage { position: relative; top: 0; }
}

/* Compact. The desk's buttons go above its words, so that they and the machine both fit. */
@media (width < 56rem) or (height < 32rem) {
  main .score { padding: 0.35rem 0.6rem 0.5rem; }
  main .score strong { font-size: 1.9rem; }
  main .desk { display: flex; flex-direction: column-reverse; padding: 0.75rem 0.9rem; }
  main .desk footer { margin: 0 0 0.5rem; }
  main .desk h2 { font-size: 1.15rem; }
}

/* On any screen that isn't compact, the ledger scrolls in whatever height is left. */
@media (width >= 56rem) and (height >= 32rem) {
  .ledger { flex: 1; display: flex; flex-direction: column; }
  .ledger ol { flex: 1; min-height: 3.6rem; contain: size; overflow-y: auto; scrollbar-width: thin; }
}

/* Small */
@media (width < 34rem) or (height < 32rem) {
  .mark { scale: 1.25; }
  .seal { scale: 1.3; }
}

/* The rest need 568 pixels, which is the width of the smallest sideways phone that has to fit. */
@media (width >= 35.5rem) {
  /* Sideways. A taller phone is told from a small window by its touch screen, which gets this
     layout whenever it's wider than it's high, and under 896 wide or under 576 high. */
  @media (height < 32rem),
    (pointer: coarse) and (orientation: landscape) and ((width < 56rem) or (height < 36rem)) {
    main {
      /* app.stet sets these two, from picture/layout.stet. */
      --stage-width: calc((100dvh - 1rem) * var(--machine-width) / var(--machine-height));
      grid-template:
        "stage header" auto
        "stage score" auto
        "stage desk" auto
        "stage below" 1fr
        / minmax(0, var(--stage-width)) minmax(19rem, 1fr);
      gap: 0.5rem 1rem;
      max-width: 56rem;
      margin-inline: auto;
      padding: 0.5rem;
    }

    main h1 { font-size: 1.6rem; }
    .stage { position: sticky; top: 0.5rem; }
  }

  /* Under 640 wide, it's the width that limits a sideways machine, so the gap gives it some. At
     568, that keeps it 240 pixels high. */
  @media (orientation: landscape) and (width < 40rem) {
    main { column-gap: 0.5rem; }
  }

  /* Low. The warning of how many gates will be dropped goes first, to be near the buttons. It's on
     the first screen at 844 by 390, but not on the smallest phones, such as 568 by 320. */
  @media (height < 32rem) {
    main .looking-back { padding-top: 0.6rem; }
    main .looking-back footer { margin-bottom: 0.25rem; }

    main .looking-back [role="status"] {
      display: grid;
      align-content: start;
      font-size: 0.85rem;
      line-height: 1.25;
    }

    main .looking-back h2 { order: -2; margin: 0; font-size: 1rem; }
    main .looking-back .caution { order: -1; }
  }

  /* Lower. With both the title and the notice, "Bolt it on" would be pushed off the foot. */
  @media (height < 24rem) {
    header:has(.notice) h1 { display: none; }
    main .notice { margin-top: 0.25rem; padding-block: 0.25rem; }
    main .notice p { font-size: 0.85rem; }
  }

  /* Lowest. A second row of the toolbar would push it off too. */
  @media (height < 22rem) {
    main nav { gap: 0; margin-left: -0.4rem; }
    main nav button { gap: 0.2rem; padding-inline: 0.4rem; font-size: 0.8rem; }
  }
}
