figure { margin: 0 }
svg { aspect-ratio: 2; background: var(--card-paper) }
.grid { stroke: #e6dabd; stroke-width: 1; vector-effect: non-scaling-stroke }

figcaption { display: flex; gap: 0.9rem; margin-top: 0.45rem; font-size: 0.8rem }
.hat-key { color: var(--primary-text) }
.own-key { color: var(--pencil) }
.mouth-key { color: var(--good) }
.hat-key::before, .mouth-key::before, .own-key::before { content: "● " }
.scale { margin-left: auto }
