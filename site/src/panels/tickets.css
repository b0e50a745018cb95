.tickets { grid-column: 1 / -1 }
.tickets :global(table) { margin-bottom: 0.5rem }
.vehicle { vertical-align: middle; display: inline-flex; align-items: center; gap: 0.4rem }
