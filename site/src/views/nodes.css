.arrow { fill: var(--ink) }
.node { fill: var(--paper); stroke: var(--primary-text); stroke-width: 2 }
.node.chosen { fill: var(--primary-text) }
.stalk { stroke: var(--primary-text); stroke-width: 1.2 }
.handle { fill: var(--primary-text); stroke: var(--paper); stroke-width: 1.5 }
