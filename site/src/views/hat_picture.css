.splash { fill: var(--soup) }
.splash path { stroke: var(--soup); stroke-width: 0.3 }

.heart { fill: var(--soup); stroke: var(--ink); stroke-width: 0.1 }

@media (prefers-reduced-motion: no-preference) {
  .heart { animation: rise 3s linear infinite }
}

@keyframes rise {
  from { translate: 0 1.2px; opacity: 0 }
  20%, 75% { opacity: 1 }
  to { translate: 0 -1.8px; opacity: 0 }
}
