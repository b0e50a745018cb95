.scale, .hour-axis { display: flex; justify-content: space-between; color: var(--muted-foreground); font-size: 0.72rem }

.scale { position: absolute; inset: 0; flex-direction: column; pointer-events: none }
.scale div { position: relative; border-top: 1px solid var(--border) }
.scale span { position: absolute; right: calc(100% + 0.4rem); translate: 0 -50% }

/* Each label has no width, so that it's centered on its own hour. */
.hour-axis { margin: 0.3rem 0.4rem 0 var(--axis-width) }
.hour-axis span { display: flex; justify-content: center; width: 0 }
