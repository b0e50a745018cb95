.hours { flex: 3 1 22rem }

.column { position: relative; flex: 1; min-width: 0; height: auto; padding: 0; border-radius: 3px }
.column:hover { background: var(--hover) }
.bar { position: absolute; inset: auto 1px 0; border-radius: 3px 3px 0 0; background: var(--bar); transition: height var(--glide) }
.left-out .bar { background: var(--bar-muted) }

.entries { position: absolute; inset-inline: 15%; border-top: 2px solid var(--foreground); transition: bottom var(--glide) }
.key::before { content: ""; width: 0.9rem; border-top: 2px solid var(--foreground) }

/* A frame marks just the picked hours, since one round every column would look like a bar. */
@media (forced-colors: active) {
  .column { border: 0; background: none }
  .column[aria-pressed="true"] { box-shadow: 0 0 0 1px CanvasText }
  .column, .bar, .entries { forced-color-adjust: none }
  .column:focus-visible { outline-color: CanvasText }
  .entries { border-color: CanvasText; outline: 1px solid Canvas }
}

@media print { .column[aria-pressed="true"] { box-shadow: 0 0 0 1px var(--foreground) } }
