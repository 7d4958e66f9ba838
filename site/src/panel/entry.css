.entry {
  display: grid;
  gap: 0;
  align-items: baseline;
  width: 100%;
  text-align: start;
}

small { color: var(--muted-foreground); }
b, strong { color: var(--clerk, var(--brass-light)); }
