.crank-controls { display: flex; align-items: center; gap: 0.6rem }
.motor { width: 5.5rem; flex: none }
input { flex: 1; min-width: 0 }
.angle { width: 2.6rem; text-align: right; font-variant-numeric: tabular-nums; font-weight: 600 }
.mark { min-height: 2.5rem; font-size: 1rem; white-space: normal }
