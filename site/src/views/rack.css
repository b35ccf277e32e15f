.total { margin: 0.4rem 0 0.6rem }

.shelf {
  display: grid;
  grid-template-columns: minmax(6.2rem, 2fr) repeat(4, minmax(0, 1fr));
  align-items: center;
  gap: 0.2rem;
  margin: 0;
  padding: 0.35rem 0;
  border-bottom: 5px solid #b98d52;
}

.label { display: flex; flex-wrap: wrap; align-items: center; justify-content: space-between; gap: 0.2rem 0.4rem; padding-right: 0.3rem }
h3 { font: 700 1.05rem var(--font-heading) }
small { display: block; font: 0.78rem var(--font-sans) }

.shelf a { display: grid; justify-items: center; gap: 0.2rem; padding: 0.35rem 0.25rem; border-radius: var(--radius); text-decoration: none }
.shelf a:hover, a[aria-current="page"] { background: var(--paper) }
a[aria-current="page"] { box-shadow: inset 0 0 0 2px var(--ink) }

.make { display: flex; margin: 0.8rem 0 }

svg { width: 100%; max-width: 3.4rem }
.felt { fill: #4d3d63 }
.band { fill: var(--brass) }
text { fill: #fff; font: 700 12px var(--font-heading); text-anchor: middle }

@media (width < 28rem) {
  .shelf a { padding-inline: 0.1rem; font-size: 0.85rem }
}

/* Where there's no room for them side by side, a shelf's label goes above its hats. */
@media (width < 24rem) {
  .shelf { grid-template-columns: repeat(4, minmax(0, 1fr)); column-gap: 0 }
  .label { grid-column: 1 / -1 }
}
