figure { margin: 0 }
svg { aspect-ratio: 2; background: var(--card-paper) }
.grid { stroke: #e6dabd; stroke-width: 1; vector-effect: non-scaling-stroke }

figcaption { display: flex; flex-wrap: wrap; gap: 0 0.9rem; margin-top: 0.45rem; font-size: 0.8rem }
.hat-key { --dot: var(--primary); color: var(--primary-text) }
.own-key { --dot: var(--pencil); color: var(--pencil) }
.mouth-key { --dot: var(--good); color: var(--good) }
.scale { margin-left: auto }

/* In high contrast a dot keeps its color, as the picture does, and is ringed in the words' color. */
:is(.hat-key, .mouth-key, .own-key)::before {
  content: "";
  display: inline-block;
  width: 0.6rem;
  height: 0.6rem;
  margin-right: 0.3rem;
  border-radius: 50%;
  background: var(--dot);
  outline: 1px solid currentColor;
  forced-color-adjust: preserve-parent-color;
}
