.map { overflow: hidden; border-radius: 0.9rem; background: var(--land); color: var(--on-land) }
.of-closure { --flow: var(--disturbed) }

footer { position: relative; display: flex; flex-wrap: wrap; align-items: center; gap: 0.4rem 0.75rem; min-height: 2rem; margin: 0 1rem 0.7rem; font-size: 0.85rem }
.legend { margin: 0 0 0 auto; color: var(--on-land-muted); font-size: 0.8rem }

.no-trips { display: flex; flex-wrap: wrap; align-items: center; gap: 0.3rem 0.6rem; margin-left: auto }
.no-trips p { margin: 0; color: var(--picked); font-weight: 600 }

/* Its colors say what's picked and closed, and are all chosen to stand out on the land. */
@media (forced-colors: active) { .map { --asphalt: #6f8780; forced-color-adjust: none } }
