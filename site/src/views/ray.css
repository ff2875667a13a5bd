.ray { fill: var(--ink) }
line { stroke: var(--ink); stroke-width: 1.2; stroke-dasharray: 1 4; stroke-linecap: round }
.probe { stroke: var(--paper); stroke-width: 2 }
text { fill: var(--paper); font-size: 11px; font-weight: 600; text-anchor: middle; dominant-baseline: central }
