.stage { position: relative; grid-row: 2 }
.stage > svg { position: absolute; inset: 0; width: 100%; height: 100%; overflow: visible; user-select: none; touch-action: pinch-zoom }

.invitation { position: absolute; bottom: 0.5rem; left: 50%; translate: -50%; border-radius: 2rem; white-space: nowrap; box-shadow: 0 2px 14px rgb(0 0 0 / 0.3) }

/* Each kite rocks at its own pace. */
.red { --gust: 2.3s }
.green { --gust: 3.4s }
.violet { --gust: 2.7s }
.orange { --gust: 3.8s }
.blue { --gust: 2.5s }
.pink { --gust: 3.2s }

.strings { pointer-events: none }
.kite { cursor: pointer; outline: none; -webkit-tap-highlight-color: transparent }
.reach { fill: transparent }
.ring { fill: transparent; stroke-width: 2.5; pointer-events: none }

/* During a retie a ring means that a kite is offered, so the chosen one keeps only its glow. */
.kite[aria-current] .ring { fill: rgb(255 210 87 / 0.3) }
.chosen .ring { stroke: var(--gold); stroke-width: 4 }

.offered .ring { fill: rgb(255 255 255 / 0.16); stroke: white; stroke-dasharray: 3 6; stroke-linecap: round }
.hinted .ring { fill: rgb(255 210 87 / 0.3); stroke: var(--gold); stroke-width: 4 }
.kite:focus-visible .ring { stroke: white; stroke-dasharray: none }
.untied { opacity: 0.3 }

@media (max-width: 699px) {
  .invitation { left: auto; right: 0.8rem; translate: none }
  .invitation.beside-keys { right: 8.4rem }
  .beside-keys :global(svg) { display: none }
}
