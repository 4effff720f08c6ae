.minutes { display: flex; flex-direction: column; gap: 0.8rem; min-height: 0; }

.aside { display: flex; align-items: center; gap: 0.8rem; }

.bubble {
  flex: 1;
  padding: 0.6rem 0.85rem;
  border-radius: 14px 14px 14px 3px;
  background: var(--note);
  font-size: 0.95rem;
  line-height: 1.35;
}

.blank {
  padding: 1.2rem;
  border: 1px dashed var(--rule);
  border-radius: 8px;
  color: var(--muted-foreground);
  text-align: center;
}

ol { display: grid; gap: 0.9rem; margin: 0; padding: 0; overflow-y: auto; list-style: none; }
li { margin: 0; padding: 0 0 0 0.75rem; border-left: 4px solid var(--side); animation: arrive 400ms; }
li p { display: grid; grid-template-columns: 5.4rem 1fr; gap: 0.4rem; align-items: baseline; line-height: 1.25; }
li p + p { margin-top: 0.25rem; }
li:first-child p + p { animation: arrive 400ms 350ms backwards; }
small { color: var(--muted-foreground); font-size: 0.78rem; }
.on-cards { font-family: var(--font-typed); font-size: 0.85rem; letter-spacing: -0.03em; }
.on-map { font-style: italic; }

.interpreter { flex: none; width: 4.5rem; height: 4.5rem; stroke-linecap: round; stroke-linejoin: round; }
.backdrop { fill: #e6cf94; }
.jacket { fill: #2c5a49; }
.collar { fill: var(--paper); }
.hair { fill: #3d2f2a; }
.skin { fill: #dba57c; }
.features { fill: none; stroke: #3d2f2a; stroke-width: 1.7; }
.mouth { fill: #8c2f2a; transform-origin: 50px 64px; animation: talk 220ms 6 alternate; }
.headset { fill: none; stroke: #b9862b; stroke-width: 2.5; }
.earpieces { stroke: #b9862b; stroke-width: 7; }

@keyframes talk { to { scale: 0.8 1.7; } }
