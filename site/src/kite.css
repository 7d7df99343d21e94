text { text-anchor: middle; dominant-baseline: central; font-weight: 700 }
path { stroke-linecap: round; stroke-linejoin: round }

.paper { fill: var(--paper); stroke: var(--ink); stroke-width: 1.3 }
.tips { fill: var(--ink); opacity: 0.2 }
.ribs { fill: none; stroke: var(--ink); opacity: 0.35 }
.flute { fill: var(--bamboo); stroke: var(--ink); stroke-width: 1 }
.spar { stroke: var(--ink); stroke-width: 2 }
.streamer { fill: none; stroke: var(--paper); stroke-width: 2.2; opacity: 0.8; pointer-events: none }
.hum { fill: none; stroke: white; stroke-width: 1.5; opacity: 0.6; pointer-events: none }
.note { fill: var(--ink) }

.shadow { fill: none; stroke: var(--ink); stroke-width: 4; opacity: 0.25 }
.cord { fill: none; stroke: var(--paper); stroke-width: 2 }
.interval circle { fill: var(--ink); stroke: var(--paper); stroke-width: 1.5 }
.interval text { fill: var(--paper); font-size: 11px }

/* A kite only rocks about its middle, so the wind never takes it off its note. */
@media (prefers-reduced-motion: no-preference) {
  .sway { animation: sway var(--gust, 3s) ease-in-out -1s infinite alternate }
  .hum { animation: hum calc(var(--gust, 3s) / 2) ease-out infinite; transform-origin: 0 -22px }
  .tail { animation: flutter calc(var(--gust, 3s) / 3) ease-in-out infinite alternate; transform-origin: 0 13px }
}

@keyframes hum { from { scale: 0.85; opacity: 0.8 } to { scale: 1.35; opacity: 0 } }
@keyframes sway { from { rotate: -6deg } to { rotate: 5deg } }
@keyframes flutter { from { transform: skewX(-8deg) } to { transform: skewX(14deg) } }
