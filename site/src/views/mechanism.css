.mechanism { pointer-events: none }
.orbit { fill: none; stroke: var(--ink); stroke-width: 0.05; stroke-dasharray: 0.1 0.18; opacity: 0.6 }
.edge { stroke: var(--ink); stroke-width: 0.62 }
.bar { stroke-width: 0.42 }
.bar-crank { stroke: var(--crank) }
.bar-link { stroke: var(--link) }
.bar-rocker { stroke: var(--rocker) }
.peg { stroke: var(--ink); stroke-width: 0.1 }
.peg-crank { fill: var(--crank) }
.peg-rocker { fill: var(--rocker) }
.rivet { fill: #fffdf6; stroke: var(--ink); stroke-width: 0.08 }
