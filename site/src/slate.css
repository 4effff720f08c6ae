.slate { fill: #262b36; }

text { text-anchor: middle; }
.typed { font: bold 21px var(--font-typed); }
.flattering { font-size: 21px; font-style: italic; }

.tile { --face: var(--side, var(--paper)); fill: var(--on-side, var(--ink)); }
.tile.faded { --face: color-mix(in srgb, var(--side, var(--paper)) 65%, #262b36); }
.tile rect { fill: var(--face); }
.wanted rect { stroke: var(--gold); stroke-width: 12; paint-order: stroke; }
.mark { fill: none; stroke: #fff; stroke-width: 13; stroke-linecap: round; }
.faded .mark { opacity: 0.7; }
.strike { stroke: var(--gold); stroke-width: 7; }

.line { color: #b4bccb; fill: currentColor; }
.line path { stroke: currentColor; stroke-width: 2; }
.line.lit { color: var(--gold); }
.line.lit path { stroke-width: 7; }
