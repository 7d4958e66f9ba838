h2 { outline: none; }
b { color: var(--brass-light); }
figure { display: grid; grid-template-columns: 8.5rem 1fr; align-items: center; gap: 1rem; }
p, figcaption { color: var(--foreground); font-size: 0.95rem; font-weight: 400; }
