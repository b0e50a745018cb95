/* It's drawn like the electronic signs over a motorway. */
.sign {
  display: grid;
  padding: 0.9rem 0.5rem;
  border: 4px solid #39433f;
  border-radius: 0.6rem;
  background: radial-gradient(#ffffff12 1px, transparent 1.2px) 0 0 / 4px 4px, #0b0e0d;
  color: var(--picked);
  font-family: ui-monospace, "DejaVu Sans Mono", monospace;
  letter-spacing: 0.06em;
  text-align: center;
  text-shadow: 0 0 0.7em #ffb00099;
  text-transform: uppercase;
}
.sign b { font-size: clamp(1.2rem, 6vw, 1.9rem); line-height: 1.3 }
.idle { color: var(--flow); text-shadow: none }
.verdict { margin: 0.5rem 0 0; text-align: center }

.choices { display: grid; grid-template-columns: max-content minmax(0, 1fr); align-items: center; gap: 0.6rem 1rem; margin-top: 1rem }
.choices > :is(label, span) { white-space: nowrap; margin: 0; font-size: 0.875rem; font-weight: 400 }
.length { display: flex; align-items: center; gap: 0.6rem }
.slider { flex: 1; min-width: 0 }
.length b { width: 4.2rem; text-align: end }
.segmented { display: flex; width: 100% }
.segmented button { flex: auto; padding-inline: 0.4rem; font-size: 0.8rem }

h3 { margin: 1rem 0 0.5rem; padding-top: 0.8rem; border-top: 1px solid var(--border); font-size: 0.9rem }

.money { display: flex; flex-wrap: wrap; justify-content: space-between; gap: 0 1rem; margin: -0.3rem 0 0.5rem; font-size: 0.9rem }
.money span { color: var(--muted-foreground) }

.classes { display: flex; flex-wrap: wrap; gap: 0.3rem; margin: 0; padding: 0 }
.classes li { display: grid; flex: 1; justify-items: center; margin: 0; padding: 0.5rem 0 0.3rem; border-radius: 0.5rem; background: var(--muted) }
.classes small { color: var(--muted-foreground); font-size: 0.7rem }

.meetings { display: grid; grid-template-columns: 1fr auto; gap: 0.15rem 1rem; margin: 0; font-size: 0.875rem }
.meetings dt { color: inherit; font-size: inherit; font-weight: 400 }
.meetings dd { margin: 0; font-variant-numeric: tabular-nums; text-align: end }
.meetings .sum { font-weight: 700 }

.hasty, .other-picks { margin: 1rem 0 0; padding: 0.6rem 0.8rem; border-radius: 0.5rem; background: var(--warning-soft); font-size: 0.875rem }

@media (max-width: 34rem) {
  [for="hours"], .length, #shift, .segmented { grid-column: 1 / -1 }
}
