.vehicles { flex: 2 1 16rem }

.vehicle {
  display: grid;
  flex: 1;
  grid-template-columns: 1.1rem 5.2rem 1fr max(3rem, var(--count-width));
  align-items: center;
  gap: 0.4rem;
  width: calc(100% + 0.6rem);
  margin-inline: -0.3rem;
  padding: 0.3rem;
  border-radius: 0.3rem;
  font-size: 0.875rem;
  text-align: start;
}
.vehicle:hover { background: var(--hover) }
.vehicle[aria-pressed="true"] { font-weight: 700 }

.track { height: 0.75rem; border-radius: 3px; background: var(--hover) }
.bar { display: block; height: 100%; border-radius: 3px; background: var(--bar); transition: width var(--glide) }
.left-out { color: var(--muted-foreground) }
.left-out .bar { background: var(--bar-muted) }
.count { font-variant-numeric: tabular-nums; text-align: end }

/* A picked row gets a frame, since a fill in the theme's highlight would hide its bar. */
@media (forced-colors: active) {
  .vehicle[aria-pressed="true"] { background: Canvas; box-shadow: inset 0 0 0 2px Highlight; color: CanvasText }
  .bar { forced-color-adjust: none }
}
