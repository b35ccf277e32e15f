.primary { min-height: 2.5rem; font-size: 1rem }
.report { min-height: 2.6rem; color: #65565a }
.matched { color: var(--good); font-weight: 600 }
.missed { color: var(--primary-text); font-weight: 600 }
.swapped { display: block; margin-top: 0.3rem; color: var(--ink) }
.best-try { display: flex; flex-wrap: wrap; align-items: center; justify-content: space-between; gap: 0.3rem 0.5rem }
