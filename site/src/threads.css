.threads { pointer-events: none; stroke-linejoin: round; }

path { fill: none; stroke-dasharray: 1; animation: draw 900ms ease-in-out; }
.thread { stroke: var(--gold); stroke-width: 5; }
.thread-edge { stroke: var(--ink); stroke-width: 8; }

circle, rect { fill: var(--gold); stroke: var(--ink); stroke-width: 1.5; }
text { fill: var(--ink); font: bold 23px var(--font-typed); letter-spacing: -0.8px; }

@keyframes draw { from { stroke-dashoffset: 1; } }
