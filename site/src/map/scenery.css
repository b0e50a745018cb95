.sea { fill: #10293b }
.river { fill: none; stroke: #14344b; stroke-width: 7; stroke-linecap: round }
.town { fill: #ffffff08 }
.contour { fill: #ffffff03; stroke: #ffffff0f; vector-effect: non-scaling-stroke }

.junction { pointer-events: none; text-anchor: middle }
.junction circle { fill: #f2f7f4 }
.letter { fill: var(--land); font-size: 16px; font-weight: 700; dominant-baseline: central }
.name { fill: #f2f7f4; font-size: 1.05em; font-weight: 600 }
.landmark { fill: var(--on-land-muted); font-size: 0.88em; font-style: italic }
