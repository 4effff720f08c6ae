.stage {
  display: block;
  width: 100%;
  border-radius: 12px;
  box-shadow: 0 10px 30px -10px rgb(40 25 0 / 0.55);
  animation: arrive 500ms;
  user-select: none;
  -webkit-tap-highlight-color: transparent;
}

/* The look fades whatever is disabled, but a piece that can't be claimed still has to be read. */
.stage :global([aria-disabled="true"]) { opacity: 1; cursor: default; transition: opacity 500ms; }
.stage :global(.open) { cursor: pointer; }
.stage :global(g.dim[class]) { opacity: 0.3; }
.stage :global(.taking) { fill: none; stroke: var(--taker); stroke-width: 9; stroke-dasharray: 18 8; }

.ribbons { fill: none; stroke-linejoin: round; }
.hem { stroke: var(--curb); }
.ribbon { stroke: var(--side, color-mix(in srgb, var(--tint) var(--paved), var(--paper))); }
.pin { fill: var(--paper); stroke: var(--curb); stroke-width: 3; }
