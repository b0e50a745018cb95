.verdict { margin: 0.5rem 0 0; text-align: center }

.choices { display: grid; grid-template-columns: max-content minmax(0, 1fr); align-items: center; gap: 0.6rem 1rem; margin-top: 1rem }
.choices > :is(label, span) { white-space: nowrap; margin: 0; font-size: 0.875rem; font-weight: 400 }
.length { display: flex; align-items: center; gap: 0.6rem }
.slider { flex: 1; min-width: 0 }
.length b { width: 4.2rem; text-align: end }
.segmented { display: flex; width: 100% }
.segmented button { flex: auto; padding-inline: 0.4rem; font-size: 0.8rem }

.meetings { display: grid; grid-template-columns: 1fr auto; gap: 0.15rem 1rem; margin: 0; font-size: 0.875rem }
.meetings dt { color: inherit; font-size: inherit; font-weight: 400 }
.meetings dd { margin: 0; font-variant-numeric: tabular-nums; text-align: end }
.meetings .sum { font-weight: 700 }

.hasty, .other-picks { margin: 1rem 0 0; padding: 0.6rem 0.8rem; border-radius: 0.5rem; background: var(--warning-soft); font-size: 0.875rem }

@media (max-width: 34rem) {
  [for="hours"], .length, #shift, .segmented { grid-column: 1 / -1 }
}
