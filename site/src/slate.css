.slate { fill: #262b36; }

text { text-anchor: middle; }
.typed { font: bold 21px var(--font-typed); }
.flattering { font-size: 21px; font-style: italic; }

.tile { fill: var(--on-side, var(--ink)); transition: opacity 500ms; }
.tile rect { fill: var(--side, var(--paper)); transition: fill 500ms; }
.wanted rect { stroke: var(--gold); stroke-width: 12; paint-order: stroke; }
.mark { fill: none; stroke: #fff; stroke-width: 13; stroke-linecap: round; }

.line { color: #b4bccb; fill: currentColor; }
.line path { stroke: currentColor; stroke-width: 2; opacity: 0.5; }
.line.lit { color: var(--gold); }
