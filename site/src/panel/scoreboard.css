.scoreboard { grid-area: score; display: grid; grid-template-columns: 1fr 1fr; gap: 0.6rem; }

.score {
  min-width: 0;
  padding: 0.6rem 0.85rem 0.75rem;
  border: 1px solid var(--border);
  border-radius: 0.75rem;
  background: var(--card);
  transition: border-color 0.3s, box-shadow 0.3s;
}

.to-move { border-color: var(--clerk); box-shadow: 0 0 1.2rem -0.4rem var(--clerk); }
header { display: flex; align-items: baseline; justify-content: space-between; }
small { color: var(--clerk); white-space: nowrap; }
h2 { margin: 0; color: var(--clerk); font-size: 1.1rem; white-space: nowrap; }

p {
  display: flex;
  align-items: baseline;
  gap: 0.5rem;
  margin: 0;
  font-family: var(--font-heading);
}

strong { font-size: 2.6rem; line-height: 1.15; }
.promised { color: var(--clerk); font-size: 1.5rem; line-height: 1; font-weight: 700; }

.stock { display: flex; gap: 0.25rem; }

.stock i {
  flex: 1;
  height: 0.4rem;
  border-radius: 2px;
  background: var(--brass);
  transition: background 0.3s;
}

.stock .used { background: var(--border); }

.balance {
  grid-column: 1 / -1;
  position: relative;
  display: flex;
  justify-content: space-between;
  height: 0.5rem;
  border-radius: 1rem;
  background: var(--border);
}

.balance div { background: var(--clerk); transition: width 0.3s; }
.balance .rose { border-radius: 1rem 0 0 1rem; }
.balance .azure { border-radius: 0 1rem 1rem 0; }

.balance::after {
  content: "";
  position: absolute;
  inset: -0.2rem calc(50% - 1px);
  background: white;
}
