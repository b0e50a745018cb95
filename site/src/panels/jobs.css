.plan { outline: none }
header { display: flex; align-items: center; justify-content: space-between; margin-bottom: 0.6rem }

.jobs { margin: 0.9rem 0 0; padding: 0; list-style: none }
.job { display: flex; flex-wrap: wrap; justify-content: space-between; gap: 0.25rem 0.6rem; margin: 0; padding: 0.7rem 0; border-top: 1px solid var(--border); font-size: 0.875rem }
.job h3 { display: flex; flex-wrap: wrap; align-items: center; gap: 0.3rem 0.6rem; margin: 0; font-size: 1rem; font-variant-numeric: tabular-nums }
.job-number { padding: 0.1rem 0.55rem; border-radius: 1rem; background: var(--job); color: white; font-size: 0.85rem }
.actions { display: flex; gap: 0.3rem }
.job p, dl { flex: 1 1 100%; margin: 0 }
.terms { color: var(--muted-foreground) }

dl { display: grid; grid-template-columns: 1fr 1fr; align-items: end; gap: 0.3rem 0.8rem }
dt { color: var(--muted-foreground); font-size: 0.75rem; font-weight: 400 }
dd { margin: 0; font-weight: 600; font-variant-numeric: tabular-nums }
