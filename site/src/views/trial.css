.primary { min-height: 2.5rem; font-size: 1rem }
.report { min-height: 2.6rem; color: #65565a }
.missed { color: var(--primary-text); font-weight: 600 }
