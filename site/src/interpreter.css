.aside { display: flex; align-items: center; gap: calc(var(--words-gap) + 0.2rem); }

.bubble {
  flex: 1;
  padding: var(--words-padding);
  border-radius: 14px 14px 14px 3px;
  background: var(--note);
  font-size: var(--words-size);
  line-height: 1.35;
}

.interpreter { flex: none; width: var(--portrait-size); height: var(--portrait-size); stroke-linecap: round; stroke-linejoin: round; }
.backdrop { fill: #e6cf94; }
.jacket { fill: #2c5a49; }
.collar { fill: var(--paper); }
.hair { fill: #3d2f2a; }
.skin { fill: #dba57c; }
.features { fill: none; stroke: #3d2f2a; stroke-width: 1.7; }
.mouth { fill: #8c2f2a; transform-origin: 50px 64px; animation: talk 220ms 6 alternate; }
.headset { fill: none; stroke: #b9862b; stroke-width: 2.5; }
.earpieces { stroke: #b9862b; stroke-width: 7; }

@keyframes talk { to { scale: 0.8 1.7; } }
