.about { color: var(--muted-foreground) }
ol { margin: 0; padding: 0; list-style: none }

li, .sum { display: grid; grid-template-columns: 2.8rem 1fr auto 4rem; align-items: center; gap: 0.5rem; font-variant-numeric: tabular-nums }
time, small { color: var(--muted-foreground) }
b { text-align: end }

/* The stretches make a line down the receipt, like a route on a timetable. */
.stop { margin-block: 1px; padding: 0.4rem 0 0.4rem 0.7rem; border-left: 5px solid var(--bar) }
.picked .stop { border-color: var(--picked); font-weight: 700 }

.sum { padding-top: 0.7rem; border-top: 1px dashed var(--input); color: var(--foreground) }
.sum span { grid-column: span 2; font-weight: 700 }

@media (forced-colors: active) { .picked .stop { border-color: Highlight } }
