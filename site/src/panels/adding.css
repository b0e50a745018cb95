.adding { display: flex; flex-wrap: wrap; align-items: center; gap: 0.5rem; margin-top: 0.8rem; padding-top: 0.8rem; border-top: 1px solid var(--border); font-size: 0.875rem }
.adding .primary { margin-left: auto }
.segmented button { min-width: 2.1rem; padding-inline: 0.4rem }
.adding-notes { display: flex; flex-wrap: wrap; align-items: center; justify-content: space-between; gap: 0.2rem 1rem; margin-top: 0.5rem }
label { margin: 0; font-size: 0.875rem; font-weight: 400 }
.outcome { margin: 0; color: var(--muted-foreground); font-size: 0.8rem }
.alert { margin: 0.5rem 0 0 }
