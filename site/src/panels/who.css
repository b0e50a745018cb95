.money { display: flex; flex-wrap: wrap; justify-content: space-between; gap: 0 1rem; margin: -0.3rem 0 0.5rem; font-size: 0.9rem }
.money span { color: var(--muted-foreground) }

.classes { display: flex; flex-wrap: wrap; gap: 0.3rem; margin: 0; padding: 0 }
.classes li { display: grid; flex: 1; justify-items: center; margin: 0; padding: 0.5rem 0 0.3rem; border-radius: 0.5rem; background: var(--muted) }
.classes small { color: var(--muted-foreground); font-size: 0.7rem }
