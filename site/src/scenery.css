.scenery { stroke-linejoin: round; stroke-linecap: round; }

.sea { fill: #9fc9cf; }
.ripple { fill: none; stroke: #d8eeee; stroke-width: 1.6; }
.shallows { fill: none; stroke: #fff; opacity: 0.22; }
.land { fill: var(--land); stroke: #8b8a63; stroke-width: 2; }

.sketch { stroke: #8b9566; stroke-width: 1.4; }
.tree { fill: #cddca2; }
.pine { fill: #b4cc9c; }
.hill { fill: #e0dcb4; stroke: #a59d72; }

.compass { fill: #3f6d75; }
.compass circle { fill: none; stroke: #3f6d75; }
.compass text { font-size: 15px; text-anchor: middle; }
