.wheel { stroke: var(--ink); stroke-width: 0.11; cursor: grab }
.grip { fill: transparent; stroke: none }
.bracket { fill: #8b8f94 }
.teeth { fill: none; stroke-width: 0.3; stroke-dasharray: 1; stroke-linecap: butt }
.disc { fill: var(--brass) }
.knob { fill: var(--soup) }
