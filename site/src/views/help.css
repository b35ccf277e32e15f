.help { width: 36rem }
h2 { outline: none }
h3 { margin-top: 0.8rem; font: 700 1.05rem var(--font-heading) }
p, ol, li { margin: 0.25rem 0 0 }

svg { display: block; width: 100%; max-width: 22rem; margin: 0.3rem auto; background: var(--card-paper); stroke-linecap: round }
text { fill: var(--ink); font-size: 0.6px; text-anchor: middle; text-rendering: geometricPrecision }
