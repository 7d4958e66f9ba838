.ledger { container-type: inline-size; }

ol { margin: 0; padding: 0; list-style: none; }
li { margin: 0; border-top: 1px solid var(--border); }

.line {
  grid-template-columns: 1.4em 5.1em 4.3em 1fr auto;
  padding: 0.2rem 0.5rem;
  border-radius: 0;
  outline-offset: -2px;
}

.line:hover { background: var(--card); }
.line[aria-current="true"] { background: #d0a65030; box-shadow: inset 3px 0 var(--brass); }
.with-slips .line { grid-template-columns: 1.4em 5.1em 4.3em 1fr auto 3rem; }

.turn {
  margin-inline-end: 0.6em;
  color: var(--muted-foreground);
  font-size: 0.8em;
  text-align: end;
}

.clerk { color: var(--clerk); }
.deal { grid-column: 2 / -1; }
.line :global(small) { padding-inline-end: 0.3rem; }
.slip { color: var(--brass-light); font-size: 0.85rem; text-align: end; }

/* There's no room for a sixth column in a narrow ledger, as on a phone. */
@container (width < 22rem) {
  .with-slips .line { grid-template-columns: 1.4em 5.1em 4.3em 1fr auto; }
  .slip { grid-column: 3 / -1; text-align: start; }
}
