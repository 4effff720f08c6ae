.tooling { fill: none; stroke: #c9a55a; stroke-width: 1.5; opacity: 0.5; }

.card-piece { font-family: var(--font-typed); fill: var(--ink); outline: none; }
.shadow { fill: #000; opacity: 0.3; }
.face { transition: translate 150ms; }
.paper { fill: var(--side-tint, var(--paper)); transition: fill 300ms; }
.band { fill: var(--side, #e9d9b0); transition: fill 300ms; }

.heading { color: var(--on-side, var(--ink)); fill: currentColor; }
.heading :global(svg) { width: 30px; height: 30px; stroke-width: 1.5; }
.your { font-size: 19px; }
.subject { font-size: 25px; font-weight: bold; letter-spacing: -0.5px; }
.bullet { fill: var(--side, #a88d55); }
.grievance { font-size: 23px; letter-spacing: -0.8px; }

.seal { animation: stamp 300ms ease-out; }
.seal circle { fill: var(--side); stroke: var(--side); stroke-width: 6; stroke-dasharray: 0 7.07; stroke-linecap: round; }
.seal text { fill: #fff; font-size: 13px; font-weight: bold; text-anchor: middle; text-transform: uppercase; }

@keyframes stamp { from { scale: 2.4; opacity: 0; } }

@media (hover: hover) {
  :global(.open):hover .face { translate: 0 -6px; }
}

.card-piece:focus-visible .paper, :global(.wanted) .paper { stroke: var(--gold); stroke-width: 12; paint-order: stroke; }
