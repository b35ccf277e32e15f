.parts {
  --last-column: 2rem;
  container-type: inline-size;
  margin: 0;
  padding: 0;
  list-style: none;
  border: 1px solid var(--faint-line);
  border-radius: 12px;
  overflow: hidden;
  outline: none;
}

li {
  display: grid;
  grid-template-columns: 1.4rem 1fr 7.4rem var(--last-column);
  align-items: center;
  gap: 0.5rem;
  min-height: 1.8rem;
  margin: 0;
  padding: 0 0.4rem 0 0.7rem;
  color: #65565a;
}

li + li { border-top: 1px solid var(--faint-line) }
li.open { padding-block: 0.2rem; background: var(--card-paper); color: var(--ink); font-weight: 600 }

.control { display: flex; align-items: center; justify-content: center; gap: 0.3rem }
.setting { flex: 1; text-align: center; font-variant-numeric: tabular-nums }

/* The elbow's control needs more room than the others, and its name less. */
li:has(.side) { grid-template-columns: 1.4rem 1fr auto var(--last-column) }
.control:has(.side) { flex-wrap: wrap; row-gap: 0 }
.side { margin-right: 0.2rem }

select { flex: 1; min-width: 0; min-height: 0; height: 1.8rem; padding-block: 0; padding-left: 0.5rem }
.lock { display: flex; justify-content: center; opacity: 0.5 }

.drafted { --last-column: 3.6rem }
.hide { display: flex; align-self: stretch; align-items: center; gap: 0.3rem; font-size: 0.85rem; font-weight: 400 }
.hide input { margin: 0 }

.swatch { justify-self: center; width: 1.4rem; height: 0.6rem; border: 2px solid var(--ink); border-radius: 1rem }
.round { width: 1rem; height: 1rem }
.corner { width: 0.7rem; height: 0.7rem; border-width: 0 3px 3px 0; border-radius: 2px; rotate: 45deg }
.of-crank { background: var(--crank) }
.of-link { background: var(--link) }
.of-rocker { background: var(--rocker) }
.of-handle { background: var(--handle) }

@media (forced-colors: active) {
  /* The pictures keep their colors, so the swatches have to. */
  .swatch { forced-color-adjust: none; border-color: CanvasText }

  /* The browser draws its own arrow beside the room that's left for the look's. */
  select { padding-right: 0 }
}

/* Where there's no room for both, the ticks take the swatches' place. */
@container (17rem <= width < 21rem) {
  .drafted .swatch { display: none }
  .drafted li { grid-template-columns: 1fr auto var(--last-column); gap: 0.3rem }
  .drafted .control { min-width: 7rem }
  .drafted select { width: 3.5rem }
}

/* Where there's less room still, a part's control goes below its name. */
@container (width < 17rem) {
  li { grid-template-columns: 1.4rem 1fr auto var(--last-column) }
  .parts li.open { grid-template-columns: 1.4rem 1fr var(--last-column); row-gap: 0; padding-bottom: 0.4rem }
  .open .name { padding-block: 0.3rem }
  .open .control { grid-area: 2 / 2 / auto / -1; max-width: 10rem }
}

/* A touch screen's buttons are taller, and all seven rows have to fit below the pegboard. */
@media (width <= 40rem) and (pointer: coarse) {
  li.open { padding-block: 1px }
}
