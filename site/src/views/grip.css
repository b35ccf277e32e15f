.grip { cursor: grab; outline: none }
.grip:active { cursor: grabbing }
.reach { fill: transparent }
.ring { fill: none; stroke: var(--ink); stroke-width: 0.1; stroke-dasharray: 1; pointer-events: none }
.grip:hover .ring { fill: #fff5 }
.grip:focus-visible .ring { stroke: var(--soup); stroke-width: 0.2; stroke-dasharray: none }
