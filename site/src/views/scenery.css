.outlined { stroke: var(--ink); stroke-width: 0.12 }

.wall { fill: #bcd6cc }
.stripe { fill: #c8ded4 }
.cloth { fill: #fffdf6; stroke: var(--ink); stroke-width: 0.12 }
.check { stroke: var(--soup); stroke-linecap: butt; opacity: 0.4 }

.felt { fill: #4d3d63 }
.sheen { fill: #fff; stroke: none; opacity: 0.09 }
.band { fill: var(--brass) }
.patch { fill: #6d5a86 }
.stitches { fill: none; stroke: #e9dcc0; stroke-width: 0.07; stroke-dasharray: 0.2 0.2 }
.ticket, .china { fill: #fffdf6 }
text { fill: var(--ink); stroke: none; font: italic 0.8px var(--font-heading); text-anchor: middle }

.soup { fill: var(--soup) }
.glaze { fill: none; stroke: #3a6ea5; stroke-width: 0.18; stroke-dasharray: 0 0.38 }
.steam { fill: none; stroke: #fff; stroke-width: 0.14 }

.lining { fill: #efdcb8 }
.hole { fill: #a58759 }

/* Only lifting is gradual, so that the next hat is covered from its first frame. */
.lifted { translate: 0 -13px; visibility: hidden }

@media (prefers-reduced-motion: no-preference) {
  .lifted { transition: translate 1.2s ease-in, visibility 1.2s }
}
