/* The verge is more field under the picture, so that the buttons there don't cover a low kite. */
.stage { --verge: calc(5 * var(--enlarged)); position: relative; grid-row: 2; margin-bottom: var(--verge) }
.stage > svg { position: absolute; inset: 0; width: 100%; height: 100%; overflow: visible; user-select: none; touch-action: pan-y pinch-zoom }

.invitation {
  position: absolute;
  bottom: calc(0.5rem - var(--verge));
  left: 50%;
  translate: -50%;
  border-radius: 2rem;
  line-height: 1.1;
  white-space: normal;
  box-shadow: 0 2px 14px rgb(0 0 0 / 0.3);
}

/* Each kite rocks at its own pace. */
.red { --gust: 2.3s }
.green { --gust: 3.4s }
.violet { --gust: 2.7s }
.orange { --gust: 3.8s }
.blue { --gust: 2.5s }
.pink { --gust: 3.2s }

.strings { pointer-events: none }

/* A finger on a kite drags it, and doesn't scroll. An inline element would ignore `touch-action`. */
.kite { display: block; touch-action: pinch-zoom; cursor: pointer; outline: none; -webkit-tap-highlight-color: transparent }
.reach { fill: transparent }
.ring { fill: transparent; stroke-width: 2.5; pointer-events: none }

/* During a retie a ring means that a kite is offered, so the chosen one keeps only its glow. */
.kite[aria-current] .ring { fill: rgb(255 210 87 / 0.3) }
.chosen .ring { stroke: var(--gold); stroke-width: 4 }

.offered .ring { fill: rgb(255 255 255 / 0.16); stroke: white; stroke-dasharray: 3 6; stroke-linecap: round }
.hinted .ring { fill: rgb(255 210 87 / 0.3); stroke: var(--gold); stroke-width: 4 }
.kite:focus-visible .ring { stroke: white; stroke-dasharray: none }
.untied { opacity: 0.3 }
