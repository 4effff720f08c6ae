fieldset { display: grid; gap: 0.4rem; }
.openers { grid-template-columns: 1fr 1fr; }

.choice {
  display: flex;
  align-items: baseline;
  gap: 0.6rem;
  margin: 0;
  padding: 0.5rem 0.75rem;
  border: 1px solid var(--rule);
  border-radius: 8px;
  cursor: pointer;
}

.choice:has(:checked) { border-color: var(--primary-text); background: color-mix(in srgb, var(--primary) 10%, transparent); }
small { display: block; color: var(--muted-foreground); }
