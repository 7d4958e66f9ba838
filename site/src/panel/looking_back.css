/* A third button shares the row, so that nothing below it jumps as a person steps through. */
.ways-out {
  grid-column: 1 / -1;
  display: grid;
  grid-template: minmax(2.75rem, auto) / 1fr 1fr;
  grid-auto-flow: column;
  grid-auto-columns: 1fr;
  gap: 0.5rem;
}

.ways-out button { padding-block: 0; }
.unbroken { white-space: nowrap; }
