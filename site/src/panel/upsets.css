.upset {
  grid-template-columns: 4rem 1fr auto auto;
  margin-top: 0.3rem;
  padding: 0.4rem 0.7rem;
  border: 1px solid var(--border);
  border-radius: 0.5rem;
  background: var(--card);
}

.upset:is(:hover, [aria-pressed="true"]) { border-color: var(--brass); }
.keeps { min-width: 4.7rem; font-size: 0.85rem; text-align: end; }
p { margin: 0; color: var(--muted-foreground); font-size: 0.9rem; }
