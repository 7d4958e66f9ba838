.caution { outline: none; color: var(--foreground); font-weight: 600; }
fieldset { display: grid; gap: 0.3rem; }
fieldset:disabled { opacity: 0.45; }

label {
  width: auto;
  padding: 0.35rem 0.7rem;
  border: 1px solid var(--border);
  border-radius: 0.5rem;
}

label:has(:checked) { border-color: var(--brass); background: #d0a65018; }
small { display: block; color: var(--muted-foreground); }
