.reveal-panel { display: grid; align-content: start; gap: var(--words-gap); min-height: var(--words-height); }

.short-title { display: none; }

@container tabs (min-width: 26rem) {
  .short-title { display: inline; font-size: clamp(0.8rem, 2.6cqi, 1.05rem); white-space: nowrap; }
}

.countdown {
  position: absolute;
  inset: 0;
  background: color-mix(in srgb, var(--gold) 35%, transparent);
  transform-origin: left;
  scale: 0 1;
  animation: count-down linear forwards;
}

@keyframes count-down { to { scale: 1 1; } }
