.wheel { stroke: var(--ink); stroke-width: 0.11; cursor: grab }
.grip { fill: transparent; stroke: none }
.bracket { fill: #8b8f94 }
.teeth { fill: none; stroke-width: 0.3; stroke-dasharray: 1; stroke-linecap: butt }
.disc { fill: var(--brass) }
.knob { fill: var(--soup) }

.splash { fill: var(--soup) }
.splash path { stroke: var(--soup); stroke-width: 0.3 }

.heart { fill: var(--soup); stroke: var(--ink); stroke-width: 0.1 }

@media (prefers-reduced-motion: no-preference) {
  .heart { animation: rise 3s linear infinite }
}

@keyframes rise {
  from { translate: 0 1.2px; opacity: 0 }
  20%, 75% { opacity: 1 }
  to { translate: 0 -1.8px; opacity: 0 }
}
