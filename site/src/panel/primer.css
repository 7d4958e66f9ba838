.primer {
  display: grid;
  grid-template-columns: 7rem 1fr;
  align-items: center;
  gap: 1rem;
  margin-top: 0.5rem;
}

p { margin: 0.4rem 0 0; color: var(--muted-foreground); font-size: 0.9rem; }
