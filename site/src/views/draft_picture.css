text { font: 600 0.55px var(--font-sans); text-anchor: middle }
.hole-names { fill: #5c4120 }

.own-path { fill: none; stroke: var(--pencil); stroke-width: 0.1 }
.ear-target { fill: #58b36f66; stroke: var(--good); stroke-width: 0.1 }
.mouth-target { fill: none; stroke: var(--soup); stroke-width: 0.1 }
