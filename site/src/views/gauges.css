.gauges { display: grid; grid-template-columns: 1fr 1fr; gap: 0.5rem 1rem; margin: 0 0 0.5rem; font-size: 0.8rem }

div {
  --fill: var(--aqua);
  position: relative;
  display: flex;
  justify-content: space-between;
  padding-bottom: 6px;
  background: linear-gradient(90deg, var(--fill) var(--level), var(--border) 0) bottom / 100% 4px no-repeat;
}

.low { --fill: var(--coral); color: var(--coral) }
dt { color: var(--muted-foreground) }
dd { margin: 0; font-variant-numeric: tabular-nums }

/* This hangs under the bar, so that nothing moves when it comes or goes. */
.alarm { position: absolute; top: calc(100% + 2px); font-size: 0.75rem; white-space: nowrap }
