.checks { margin: 0; padding: 0; list-style: none; border: 1px solid var(--faint-line); border-radius: 12px; overflow: hidden }

li { display: grid; grid-template-columns: 1fr auto; gap: 0 0.5rem; margin: 0; padding: 0.45rem 0.7rem; background: var(--card-paper) }
li + li { border-top: 1px solid var(--faint-line) }

.outcome { display: flex; align-items: center; gap: 0.3rem }
.detail { grid-column: 1 / -1; color: #65565a; font-size: 0.85rem }

.check-passed .outcome { color: var(--good) }
.check-failed .outcome, .check-failed .detail { color: var(--primary-text) }
.check-waiting { background: none; color: #65565a }

.check-count { font: 600 0.875rem/1.3 var(--font-sans); color: var(--primary-text) }
.all-clear { color: var(--good) }
