.road-piece { outline: none; }
.road-piece path, .verge { fill: none; stroke-linejoin: round; transition: stroke 300ms; }

.verge, .halo { stroke: transparent; stroke-width: 44; }
.verge { cursor: pointer; }

/* These spread over other roads, whose clicks they mustn't take. */
.halo, .flash { pointer-events: none; }
.flash { stroke: var(--side); stroke-width: 0; animation: flash 700ms ease-out; }
.curb { stroke: var(--curb); stroke-width: 30; }
.stripes { stroke: #fff; stroke-width: 33; stroke-dasharray: 5 9; }
.paving { stroke: var(--side, var(--tint)); stroke-width: 26; }

@keyframes flash {
  from { stroke-width: 30; opacity: 0.8; }
  to { stroke-width: 80; opacity: 0; }
}

@media (hover: hover) {
  .road-piece:global(.open):hover .halo, .verge:hover { stroke: var(--gold); }
}

.road-piece:focus-visible .halo, :global(.wanted) .halo { stroke: var(--gold); }
.road-piece:global([data-taker]) .halo { stroke: var(--taker); stroke-dasharray: 18 8; }

.road-name { fill: var(--on-side, var(--ink)); font-size: 19px; font-style: italic; text-anchor: middle; }

.wall { fill: var(--paper); stroke: var(--curb); stroke-width: 3; }
.houses, .roofs { stroke: var(--ink); stroke-width: 1.3; stroke-linejoin: round; }
.houses { fill: #fff; }
.roofs { fill: #d9975b; }
.marked .wall { fill: var(--gold); }
.beacon { fill: var(--gold); animation: beacon 1.4s ease-out infinite; }

@keyframes beacon { to { transform: scale(2); opacity: 0; } }

.town-name {
  fill: var(--ink);
  font-size: 19px;
  font-weight: bold;
  text-anchor: middle;
  stroke: var(--land);
  stroke-width: 4;
  stroke-linejoin: round;
  paint-order: stroke;
  pointer-events: none;
}
