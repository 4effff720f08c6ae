.minutes { display: flex; flex-direction: column; gap: 0.8rem; min-height: 0; }

.blank {
  padding: 1.2rem;
  border: 1px dashed var(--rule);
  border-radius: 8px;
  color: var(--muted-foreground);
  text-align: center;
}

ol { display: grid; gap: 0.9rem; margin: 0; padding: 0; overflow-y: auto; list-style: none; }
li { margin: 0; padding: 0 0 0 0.75rem; border-left: 4px solid var(--side); animation: arrive 400ms; }
li p { display: grid; grid-template-columns: 5.4rem 1fr; gap: 0.4rem; align-items: baseline; line-height: 1.25; }
li p + p { margin-top: 0.25rem; }
li:first-child p + p { animation: arrive 400ms 350ms backwards; }
small { color: var(--muted-foreground); font-size: 0.78rem; }
.on-cards { font-family: var(--font-typed); font-size: 0.85rem; letter-spacing: -0.03em; }
.on-map { font-style: italic; }

li:has(button) { padding-block: 0.15rem 0.3rem; cursor: pointer; }
li:has([aria-current="step"]) { background: color-mix(in srgb, var(--gold) 20%, transparent); }
li .row { margin-bottom: 0.15rem; font-size: 0.95rem; }
li button { font-weight: bold; }
