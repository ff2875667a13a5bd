#board { position: absolute; inset: 0; width: 100%; height: 100%; user-select: none; touch-action: none; outline: none }
#board:focus-visible .paper { stroke: var(--ring); stroke-width: 2 }
#board.over-part { cursor: grab }
#board.drawing { cursor: crosshair }

.paper { fill: var(--paper); stroke: var(--border); vector-effect: non-scaling-stroke }
.grid-lines { fill: none; stroke: var(--ink); opacity: 0.05; vector-effect: non-scaling-stroke }

.labels { fill: var(--ink); font-weight: 650; text-anchor: middle; font-variant-numeric: tabular-nums }
.labels text { dominant-baseline: central }
.labels circle { stroke: var(--paper) }
.labels .on-bare { fill: var(--muted-foreground) }

.inspected { fill: none; stroke: var(--ink); stroke-width: 8; stroke-linejoin: round; opacity: 0.22; vector-effect: non-scaling-stroke }
.overlay { fill: none; stroke: light-dark(#0a63e8, #4fd2ff); stroke-width: 1; vector-effect: non-scaling-stroke }
