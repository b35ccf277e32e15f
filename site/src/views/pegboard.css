.paper { fill: var(--card-paper) }
.wood { fill: #e2c292; stroke: #9c7743; stroke-width: 0.12 }
.hole { fill: #6d4f2a }
text { fill: #5c4120; font: 600 0.6px var(--font-sans); text-anchor: middle }
.face { fill: none; stroke: #cdbd9b; stroke-width: 0.1 }

/* On a narrow picture these shrink, so that they stay clear of the pivots. */
.jam, .astray {
  position: absolute;
  font-size: min(1em, 5.4cqw);
  border-radius: var(--radius);
  background: var(--ink);
  color: var(--card-paper);
  pointer-events: none;
}

.jam { inset: auto 0.6rem 0.6rem; padding: 0.6rem 0.8rem }

/* The linkage is still being worked on, so this keeps to the strip above the wood. */
.astray { inset: 0.2rem 0 auto; width: fit-content; margin-inline: auto; padding: 0 0.7rem }
