.notes { grid-area: notes; display: flex; flex-direction: column; gap: 0.7rem; }

/* "Show me" makes the desk taller. If the browser scrolled to keep the ledger still, the buttons
   that drop gates would slide up under the pointer. */
.notes:has(.with-slips) { overflow-anchor: none; }

header {
  display: flex;
  align-items: center;
  justify-content: space-between;
  margin-bottom: 0.3rem;
}

h2 { margin: 0; color: var(--brass-light); font-size: 1.15rem; }
p { margin: 0; color: var(--muted-foreground); font-size: 0.9rem; }
ol { margin: 0; padding: 0; list-style: none; }
li { margin: 0; border-top: 1px solid var(--border); }

.primer {
  display: grid;
  grid-template-columns: 7rem 1fr;
  align-items: center;
  gap: 1rem;
  margin-top: 0.5rem;
}

.primer p { margin-top: 0.4rem; }

.entry {
  display: grid;
  gap: 0;
  align-items: baseline;
  width: 100%;
  text-align: start;
}

.entry small { color: var(--muted-foreground); }
.entry :is(.clerk, b, strong) { color: var(--clerk, var(--brass-light)); }

.ledger { container-type: inline-size; }

.ledger .entry {
  grid-template-columns: 1.4em 5.1em 4.3em 1fr auto;
  padding: 0.2rem 0.5rem;
  border-radius: 0;
  outline-offset: -2px;
}

.with-slips .entry { grid-template-columns: 1.4em 5.1em 4.3em 1fr auto 3rem; }

.turn {
  margin-inline-end: 0.6em;
  color: var(--muted-foreground);
  font-size: 0.8em;
  text-align: end;
}

.deal { grid-column: 2 / -1; }
.slip { color: var(--brass-light); font-size: 0.85rem; text-align: end; }
.ledger .entry small { padding-inline-end: 0.3rem; }
.ledger .entry:hover { background: var(--card); }
.ledger .entry[aria-current="true"] { background: #d0a65030; box-shadow: inset 3px 0 var(--brass); }

.keeps { min-width: 4.7rem; font-size: 0.85rem; text-align: end; }

.upsets .entry {
  grid-template-columns: 4rem 1fr auto auto;
  margin-top: 0.3rem;
  padding: 0.4rem 0.7rem;
  border: 1px solid var(--border);
  border-radius: 0.5rem;
  background: var(--card);
}

.upsets .entry:is(:hover, [aria-pressed="true"]) { border-color: var(--brass); }

/* There's no room for a sixth column on a narrow phone. */
@container (width < 22rem) {
  .with-slips .entry { grid-template-columns: 1.4em 5.1em 4.3em 1fr auto; }
  .slip { grid-column: 3 / -1; text-align: start; }
}
