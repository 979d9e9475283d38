.gauges { display: grid; grid-template-columns: 1fr 1fr; gap: 0.5rem 1rem; margin: 0; font-size: 0.8rem }

div {
  --fill: var(--aqua);
  display: flex;
  justify-content: space-between;
  padding-bottom: 6px;
  background: linear-gradient(90deg, var(--fill) var(--level), var(--border) 0) bottom / 100% 4px no-repeat;
}

.low { --fill: var(--coral); color: var(--coral) }
dt { color: var(--muted-foreground) }
dd { margin: 0; font-variant-numeric: tabular-nums }
