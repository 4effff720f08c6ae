fieldset { display: grid; gap: 0.4rem; }
.openers { grid-template-columns: 1fr 1fr; }

.choice {
  display: flex;
  align-items: baseline;
  gap: 0.6rem;
  margin: 0;
  padding: 0.5rem 0.75rem;
  border: 1px solid var(--rule);
  border-radius: 8px;
  cursor: pointer;
}

.choice:has(:checked) { border-color: var(--primary-text); background: color-mix(in srgb, var(--primary) 10%, transparent); }
small { display: block; color: var(--muted-foreground); }

/*
The whole dialog has to fit on the screen, so it has three layouts, whose edges are its own. The
tests read them from these queries, as they do those in layouts.css.

Full size, above, it needs a screen of about 640 pixels tall, or more where a phone wraps its lines.
Compact, it gives up its margins, on a phone and on any screen that's near that height or lower.
*/
@media (width <= 500px), (height <= 680px) {
  :global(dialog):has(.rivals) { padding: 0.9rem; }
  form { gap: 0.6rem; }
  legend { margin: 0; padding: 0 0 0.2rem; }
  footer { margin: 0; padding: 0; border: none; }
  .choice { padding: 0.35rem 0.6rem; line-height: 1.25; }

  /* In two columns, it's compact too, for a screen that's lower still but has width to spare. */
  @media (width >= 600px) and (height <= 600px) {
    :global(dialog):has(.rivals) { width: 46rem; }
    form, .rivals { display: grid; grid-template-columns: 1fr 1fr; column-gap: 0.4rem; }
    h2, .rivals { grid-column: 1 / -1; }
    footer { align-self: end; }
    small { font-size: 0.8rem; }
  }
}
