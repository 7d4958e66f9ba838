nav { display: flex; flex-wrap: wrap; gap: 0.15rem; margin: 0.2rem 0 0 -0.5rem; }
[aria-pressed="true"]:not(:hover) { background: none; color: inherit; }

/* On the lowest screens, a second row would push "Bolt it on" off the foot. */
@media (height < 22rem) and (width >= 35.5rem) {
  nav { gap: 0; margin-left: -0.4rem; }
  button { gap: 0.2rem; padding-inline: 0.4rem; font-size: 0.8rem; }
}
