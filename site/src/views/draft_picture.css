text { font: 600 0.55px var(--font-sans); text-anchor: middle }
.hole-names { fill: #5c4120 }

.own-path { fill: none; stroke: var(--pencil); stroke-width: 0.1 }
.ear-target { fill: #58b36f66; stroke: var(--good); stroke-width: 0.1 }
.mouth-target { fill: none; stroke: var(--soup); stroke-width: 0.1 }

.limits { color: var(--ink); pointer-events: none }
.limits.broken { color: #c21807 }
.limits path { fill: none; stroke: currentColor; stroke-width: 0.07; stroke-dasharray: 0.3 0.25 }
.limits.broken path { stroke-width: 0.16 }
.limits text { fill: currentColor; text-anchor: end }

.repair { fill: none; stroke-width: 0.14; filter: drop-shadow(0 0 0.06px #fff); pointer-events: none }
.repair-crank { stroke: #a86f00 }
.repair-rocker { stroke: #7d46ab }
