dl { display: grid; grid-template-columns: auto minmax(0, 1fr); gap: 0.15rem 0.6rem; margin: 0; font-size: 0.8rem }
dt { color: var(--muted-foreground) }
dd { display: flex; gap: 0.5rem; margin: 0; font-variant-numeric: tabular-nums }

.beads { display: flex; flex: 1; flex-wrap: wrap; gap: 2px; align-content: center }
i { width: 6px; height: 6px; border-radius: 50%; background: var(--amber) }
.lost { background: #7f8a85 }
