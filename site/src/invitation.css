fieldset { display: grid; gap: 0.4rem; }
.openers { grid-template-columns: 1fr 1fr; }

.choice {
  display: flex;
  align-items: baseline;
  gap: 0.6rem;
  margin: 0;
  padding: 0.5rem 0.75rem;
  border: 1px solid var(--rule);
  border-radius: 8px;
  cursor: pointer;
}

.choice:has(:checked) { border-color: var(--primary-text); background: color-mix(in srgb, var(--primary) 10%, transparent); }
small { display: block; color: var(--muted-foreground); }

/* The whole dialog has to fit on the screen, even a narrow or a low one. */
@media (max-width: 500px), (max-height: 680px) {
  :global(dialog):has(.rivals) { padding: 0.9rem; }
  form { gap: 0.6rem; }
  legend { margin: 0; padding: 0 0 0.2rem; }
  footer { margin: 0; padding: 0; border: none; }
  .choice { padding: 0.35rem 0.6rem; line-height: 1.25; }
}

/* Held sideways, it has width to spare. */
@media (max-height: 600px) and (min-width: 600px) {
  :global(dialog):has(.rivals) { width: 46rem; }
  form, .rivals { display: grid; grid-template-columns: 1fr 1fr; column-gap: 0.4rem; }
  h2, .rivals { grid-column: 1 / -1; }
  footer { align-self: end; }
  small { font-size: 0.8rem; }
}
