/* There's room for the longest chapter, so that the buttons and the board stay where they are. */
.narration { display: grid; align-content: start; gap: 0.6rem; min-height: 10.5rem; }

.countdown {
  position: absolute;
  inset: 0;
  background: color-mix(in srgb, var(--gold) 35%, transparent);
  transform-origin: left;
  scale: 0 1;
  animation: count-down linear forwards;
}

@keyframes count-down { to { scale: 1 1; } }
