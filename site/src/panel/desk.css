/* The desk is a card of the same paper as the invitations. */
.desk {
  grid-area: desk;
  padding: 0.9rem 1.1rem;
  border-radius: 0.4rem;
  outline: 1px solid var(--brass);
  outline-offset: -5px;
  background: #f8efd9;
  color: #33261a;
}

h2 { margin: 0 0 0.2rem; color: var(--wax); font-size: 1.3rem; }

/* There's room for the longest message, so that nothing jumps as the pointer moves. */
[role="status"] { min-height: calc(4lh + 2rem); font-size: 0.95rem; line-height: 1.35; }
.looking-back [role="status"] { min-height: calc(5lh + 2rem); }
p { margin: 0; }
.remark { font-weight: 600; }

footer { display: grid; grid-template-columns: 1fr 1fr; gap: 0.5rem; margin-top: 0.4rem; }

footer :global(button) {
  padding-inline: 0.25rem;
  border: 1px solid var(--wax);
  background: none;
  color: var(--wax);
  line-height: 1.15;
  white-space: normal;
}

footer :global(button:enabled:hover) { box-shadow: 0 0 0 2px var(--clerk); }
footer :global(button.wide) { grid-column: 1 / -1; }
footer :global(button.main) { background: var(--wax); color: white; }
