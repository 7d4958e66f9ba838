.notice {
  display: flex;
  align-items: center;
  justify-content: space-between;
  gap: 0.75rem;
  margin-top: 0.5rem;
  padding: 0.5rem 0.6rem 0.5rem 0.85rem;
  border: 1px solid var(--brass);
  border-radius: 0.5rem;
  background: #d0a65024;
}

p { margin: 0; color: var(--brass-light); font-size: 0.95rem; line-height: 1.35; }
button { flex: none; }
