/* A mark may overhang the glass. */
.sketch { display: block; width: 100%; overflow: visible; background: var(--background) }
.key { width: 0.75rem; height: 0.75rem }

.water { fill: #123a3e }
.filter { fill: #4a6564 }
.site { fill: rgb(220 245 250 / 0.09) }
.raft { stroke: rgb(220 245 250 / 0.6); stroke-width: 18; stroke-linecap: round; stroke-dasharray: 0 20 }

.plant { stroke: var(--background); stroke-width: 3 }
.lily { fill: #4f9d51 }
.frogbit { fill: #9bcf4a }
.almond { fill: #c87a37 }

.missed { fill: var(--coral) }
.drip { fill: #8cc4ff }
.current { fill: var(--aqua) }
.stale_water { fill: #cfcf6a }
.age { fill: #e6c9f2 }
