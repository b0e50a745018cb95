.hours { flex: 3 1 22rem }

.column { position: relative; display: flex; flex: 1; align-items: end; min-width: 0; height: 100%; padding: 0 1px; border-radius: 3px }
.column:hover { background: var(--hover) }
.bar { width: 100%; border-radius: 3px 3px 0 0; background: var(--bar); transition: height var(--glide) }
.left-out .bar { background: var(--bar-muted) }

.entries { position: absolute; inset-inline: 15%; border-top: 2px solid var(--foreground); transition: bottom var(--glide) }
.key::before { content: ""; width: 0.9rem; border-top: 2px solid var(--foreground) }
