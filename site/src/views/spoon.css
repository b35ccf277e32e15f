.spoon { pointer-events: none }
.edge { stroke: var(--ink); stroke-width: 0.4 }
.handle { stroke: var(--handle); stroke-width: 0.2 }
.silver { fill: var(--handle); stroke: var(--ink); stroke-width: 0.1 }
.spoonful { fill: var(--soup) }
