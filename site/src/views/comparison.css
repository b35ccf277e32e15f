/* These are drawn at two scales, so their widths are in pixels. */
path { fill: none; vector-effect: non-scaling-stroke }
.own-path { stroke: var(--pencil); stroke-width: 2 }
.guessed-path { stroke: var(--soup); stroke-width: 2; stroke-dasharray: 4 5 }
.trail { stroke: var(--soup); stroke-width: 5; opacity: 0.65 }
.string { stroke: var(--ink); stroke-width: 1; opacity: 0.45 }
.target { fill: #58b36f66; stroke: var(--good); stroke-width: 2; vector-effect: non-scaling-stroke }
.own-spot { fill: var(--pencil) }

.pin circle { fill: var(--primary); stroke: #fff; stroke-width: 2 }
.pin text { fill: #fff; font: 700 13px var(--font-sans); text-anchor: middle }
