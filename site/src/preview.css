.preview { pointer-events: none; animation: appear 0.2s }
.mirror { stroke: white; stroke-width: 7; stroke-linecap: round; opacity: 0.3 }
.cord { stroke: var(--paper); stroke-width: 1.5; stroke-dasharray: 2 5; stroke-linecap: round }

.outline path { fill: rgb(24 50 72 / 0.85); stroke: var(--paper); stroke-width: 1.5; stroke-dasharray: 4 3 }
.outline text { fill: var(--paper); font-size: 13px; font-weight: 700; text-anchor: middle; dominant-baseline: central }
.grounded path { fill: #a3231a; stroke: white }
.grounded text { fill: white }

@keyframes appear { from { opacity: 0 } }
