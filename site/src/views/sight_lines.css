.sight-lines { pointer-events: none }
path { stroke: var(--soup); stroke-width: 0.05; opacity: 0.7 }
circle { stroke: var(--ink); stroke-width: 0.07 }
.arc { fill: none; stroke: #7743a3; stroke-width: 0.06; stroke-dasharray: 0.1 0.18 }
.elbow-dot { fill: var(--rocker) }
.tip-dot { fill: var(--crank) }
text { fill: var(--ink); stroke: var(--card-paper); stroke-width: 0.3; paint-order: stroke; font-size: 0.68px; text-anchor: middle }
