.hatbox { outline: none }
h3 { font: 700 1.05rem var(--font-heading) }
p, small { font-size: 0.78rem }

ul { margin: 0.3rem 0 0; padding: 0; list-style: none }
li { display: flex; align-items: center; gap: 0.2rem; margin: 0; padding: 0.15rem 0; border-top: 1px solid var(--faint-line) }

a { flex: 1; display: grid; grid-template-columns: 1fr auto; padding: 0.25rem 0.5rem; border-radius: var(--radius); color: inherit; text-decoration: none }
a:hover, a[aria-current="page"] { background: var(--paper) }
a[aria-current="page"] { box-shadow: inset 0 0 0 2px var(--ink) }
.earnings { grid-area: 1 / 2 / span 2; align-self: center }
.no-hat { flex: 1; padding: 0.7rem 0.5rem }
