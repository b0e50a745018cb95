.dots { fill: none; stroke: #7f958e; stroke-width: 3; stroke-linecap: round; pointer-events: none }
.lit { stroke: var(--flow); stroke-width: 4.2 }

button { display: inline-flex; align-items: center; gap: 0.4rem; width: auto; border-radius: 1rem; color: inherit }
button:hover { background: #ffffff2e }
.play { min-width: 5.4rem; padding: 0.3rem 0.8rem; background: #ffffff1c; font-weight: 600 }
.stop { padding: 0.4rem }

time { font-size: 1.15rem; font-weight: 700; font-variant-numeric: tabular-nums }
.slider { flex: 1 1 8rem; width: auto; min-height: 0; accent-color: var(--flow) }
.on-road { margin-left: auto; min-width: 9.5rem; color: var(--on-land-muted); font-variant-numeric: tabular-nums; text-align: end }
.on-road b { color: var(--flow) }
