circle { fill: none; pointer-events: none }
.vacated { stroke: var(--ink); stroke-width: 0.08; opacity: 0.55 }
.suggested { stroke: var(--good); stroke-width: 0.2 }
