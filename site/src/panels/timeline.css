.timeline { flex: 1 }
.crews { display: grid; flex: 1; grid-template: repeat(4, minmax(2rem, 1fr)) auto / max-content minmax(0, 1fr); align-items: center; gap: 0.3rem 0.6rem; margin-right: 0.9rem }
.crew { font-size: 0.8rem }

.lane { position: relative; height: 100%; background: linear-gradient(to right, var(--border) 1px, transparent 1px) 0 0 / var(--step) 100%, var(--muted) }

.stint {
  container-type: inline-size;
  position: absolute;
  inset-block: 0;
  display: flex;
  align-items: center;
  justify-content: center;
  gap: 0.4rem;
  border-radius: 0.3rem;
  outline: 1px solid var(--card);
  background: var(--job);
  color: white;
  font-size: 0.8rem;
  white-space: nowrap;
}
.pinned { box-shadow: inset 0 -4px var(--picked) }
.stint small { color: inherit; font-size: 0.75rem; font-variant-numeric: tabular-nums }
@container (width < 6.2rem) { .stint small { display: none } }

/* Each label has no width, so that it's centered on its own hour. */
.times { display: flex; grid-column: 2; justify-content: space-between; color: var(--muted-foreground); font-size: 0.72rem }
.times span { display: flex; justify-content: center; width: 0 }

/* The key speaks of a yellow edge, so the jobs keep their colors. */
@media (forced-colors: active) {
  .lane { --border: GrayText; --muted: Canvas; --card: CanvasText; forced-color-adjust: none }
}
