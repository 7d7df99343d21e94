.ladder { pointer-events: none }
path { fill: none; stroke-linecap: round }
text { text-anchor: middle; dominant-baseline: central; font-size: 12px }

.pole { stroke: var(--bamboo); stroke-width: 4 }
.rung { stroke: var(--bamboo); stroke-width: 3 }
.rung.sharp { stroke: #6b5226 }
.guide { stroke: white; opacity: 0.08 }
.lit { stroke: white; stroke-width: 14; opacity: 0.4 }
.label { fill: var(--cream); stroke: rgb(13 27 36 / 0.4); stroke-width: 2.5; paint-order: stroke }
.bead { fill: var(--paper); stroke: var(--ink); stroke-width: 1.2; transition: cx 0.5s, cy 0.5s }

.target * { transition: opacity 0.5s, fill 0.5s }
.target .line { stroke: var(--gold); stroke-width: 2.2; stroke-dasharray: 7 9 }
.target .edge { stroke: #4a3200; stroke-width: 4.6; stroke-dasharray: 7 9; opacity: 0.4 }
.target .glow { stroke: var(--gold); stroke-width: 11; opacity: 0 }
.target .thread { stroke: var(--gold); stroke-width: 1.5 }
.target rect { fill: var(--ink); stroke: var(--gold); stroke-width: 1.5 }
.target text { fill: var(--gold); font-weight: 700 }
.met .line, .met .edge { stroke-dasharray: none }
.met .glow { opacity: 0.22 }
.met rect { fill: var(--gold) }
.met text { fill: var(--ink) }
