nav { display: flex; flex-wrap: wrap; gap: 0.15rem; margin: 0.2rem 0 0 -0.5rem; }
[aria-pressed="true"]:not(:hover) { background: none; color: inherit; }
