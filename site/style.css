@import "stet/look";

@palette { color: #b93a1c; gray: warm }

:root {
  --font-heading: "Iowan Old Style", "Palatino Linotype", Palatino, Georgia, serif;
  --radius: 8px;

  --ink: #2e2226;
  --paper: #f6edda;
  --card-paper: #fffaee;
  --faint-line: #dccdac;
  --soup: #d9481f;
  --brass: #e3b341;
  --good: #22703f;
  --pencil: #1f5a9e;

  --crank: #f0b429;
  --link: #4b93d9;
  --rocker: #a374c9;
  --handle: #dfe4e8;
}

html, body { background: var(--paper); color: var(--ink) }
main { background: none; color: inherit; max-width: 92rem; margin: 0 auto; padding: 0.9rem 1.5rem 1.5rem }

h1, h2, h3, p { margin: 0 }
h1 { font-size: 1.9rem; line-height: 1.1; white-space: nowrap }
h1 em { color: var(--primary-text) }
h2 { font: 700 1.25rem/1.2 var(--font-heading) }

:is(button, .button):not(.primary, .danger, .ghost, .plain) { background: var(--card-paper); border: 1px solid #a8966f }
:is(button:enabled, .button):not(.primary, .danger, .ghost, .plain):hover { background: #fff; border-color: var(--ink) }

.page-layout {
  /* The pictures shrink on a short screen, so that the controls below them stay in sight. */
  --picture: minmax(0, max(20rem, (100dvh - 19.5rem) * 20 / 24.5));
  display: grid;
  grid-template-columns: var(--picture) var(--picture) minmax(19rem, 23rem);
  justify-content: center;
  align-items: start;
  gap: 0.7rem 1.5rem;
}

.masthead, .guide { grid-column: 1 / -1 }
.guide:empty { display: none }
.damaged { margin-bottom: 0.7rem }
.tip { padding: 0.7rem 0.9rem; border: 1px dashed #a8966f; border-radius: var(--radius); color: #65565a }

.page-layout > section { display: grid; grid-template-columns: minmax(0, 1fr); gap: 0.6rem; outline: none }
.page-layout header { display: flex; align-items: center }
.page-layout hgroup { flex: 1 }
.page-layout hgroup p { margin: 0; font: italic 0.95rem/1.3 var(--font-heading) }

.frame {
  position: relative;
  container-type: inline-size;
  border: 2px solid var(--ink);
  border-radius: 14px;
  overflow: hidden;
  box-shadow: 0 4px 0 #2e222626;
}

.frame > svg { display: block; width: 100%; stroke-linecap: round; stroke-linejoin: round; user-select: none }
.frame text { text-rendering: geometricPrecision }

dialog { background: var(--card-paper) }

@media (width < 20rem) {
  dialog { padding-inline: 0.8rem }
}

/* A draft's parts need the column that doesn't shrink. */
@media (width > 60rem) {
  .page-layout:has(.drafting) { grid-template-columns: var(--picture) minmax(19rem, 23rem) var(--picture) }
}

/* On a tablet, the notes go below the two pictures, with the close-up beside them. */
@media (40rem < width <= 60rem) {
  .page-layout { grid-template-columns: repeat(2, minmax(0, 1fr)) }
  .page-layout > .notes { grid-column: 1 / -1; grid-template-columns: subgrid; column-gap: normal; align-items: start }
  .notes > * { grid-column: 2 }
  .notes > hgroup { grid-column: 1 / -1 }
  .notes > .parts { grid-column: 1; grid-row: 2 / span 3 }

  /* The checks go below the draft's parts, beside its picture. */
  .fitting { grid-row: span 2 }
}

@media (width <= 40rem) {
  main { padding-inline: 0.8rem }
  .page-layout { grid-template-columns: minmax(0, 28rem); row-gap: 1rem }

  /* The count of checks shares the heading's line, since there's no height to spare. */
  .drafting hgroup { display: flex; flex-wrap: wrap; align-items: baseline; column-gap: 0.7rem }

  /* The stars follow straight after the happy guest. */
  .page-layout:has(.dinner) > .board { order: 1 }
  .dinner { order: -1 }
}
