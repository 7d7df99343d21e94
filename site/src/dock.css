footer {
  position: relative;
  z-index: 1;
  display: grid;
  grid-template: minmax(2.9rem, auto) minmax(3.4rem, auto) / minmax(0, 1fr);
  width: min(100% - 1rem, 54rem);
  margin: 0 auto 0.7rem;
  padding: 0.2rem 1.1rem;
  border-radius: 1.2rem;
  background: rgb(13 27 36 / 0.86);
}

[role="status"] {
  display: flex;
  gap: 0.6rem;
  justify-content: center;
  align-items: center;
  margin: 0;
  border-bottom: 1px solid rgb(255 255 255 / 0.12);
  line-height: 1.25;
  text-align: center;
}

[role="status"] :global(.stars) { font-size: 1.3rem }
.alarm { color: #ffb4a8 }

.controls { display: flex; flex-wrap: wrap; justify-content: end; gap: 0.3rem; align-items: center }
.count { margin: 0 auto 0 0; line-height: 1.2; white-space: nowrap }
.count small { display: block; font-size: 0.72rem; letter-spacing: 0.08em; text-transform: uppercase }

.main { min-width: 6.6rem; margin-left: 0.4rem }
.retie { border: 1px solid rgb(255 255 255 / 0.35); background: rgb(255 255 255 / 0.1) }
.retie[aria-pressed="true"] { background: var(--cream); color: var(--ink) }

.workshop { grid-auto-rows: minmax(3rem, auto) }
.tools .main { min-height: 2.6rem }
.link-button { margin-left: auto }
.verdict { flex: 1 1 4rem; margin: 0; color: var(--gold); font: 600 1.2rem/1.1 var(--font-heading) }

/* Most verdicts come within a frame or two, so the words for waiting stay faint at first. */
.pending { animation: wait 0.4s ease-in }
@keyframes wait { from { opacity: 0 } }

/* Where other tools show only an icon, the workshop's keep their words under it. */
@media (max-width: 71.875em) {
  .tools > :global(.ghost) { flex-direction: column; gap: 0.1rem; padding: 0.2rem 0.4rem; font-size: 0.7rem; line-height: 1 }
  .tools :global(.words) { display: block }
  .tools :global(svg) { width: 1rem; height: 1rem }
}

@media (max-width: 43.6875em) {
  footer { grid-template-rows: minmax(3.7rem, auto) minmax(3.4rem, auto); margin-bottom: 0.5rem; padding-inline: 0.7rem }
  [role="status"] { font-size: 0.9rem }
  .controls { gap: 0 }
  .count { font-size: 0.9rem }
  .main { min-width: 0; padding-inline: 0.6rem }
  .verdict { font-size: 1.05rem }
  .tools { justify-content: space-between }
  .tools > :global(.ghost) { flex: auto; min-width: 0; margin: 0; padding-inline: 0.15rem }
  .tools .main :global(svg) { display: none }
}

@media (max-width: 22.4375em) {
  .main :global(svg) { display: none }
  .tools > :global(.ghost) { font-size: 0.6rem }
}

/* Only larger text leaves so little room, and the workshop's tools then take two rows of four. */
@media (max-width: 19.9375em) {
  .tools > :global(button) { flex: 1 0 22%; margin: 0 }
  .tools > :global(.ghost) { flex-basis: 22%; font-size: 0.7rem }
}

/* This is a phone on its side. */
@media (max-height: 31.25em) and (min-width: 35em) {
  footer { grid-template: minmax(3.3rem, auto) / 1fr auto; gap: 1rem; width: min(100% - 1rem, 70rem); margin-bottom: 0.3rem }
  [role="status"] { border: none; font-size: 0.8rem; line-height: 1.1 }
  .count { margin-right: 0.5rem }
  .workshop { grid-template: repeat(2, minmax(2.3rem, auto)) / 1fr 16rem; row-gap: 0 }
  .workshop .controls > :global(button) { min-height: 2.2rem }
  .verdict { margin-right: 0.5rem; font-size: 1rem }
  .tools { grid-column: 1 / 3 }
}

@media (forced-colors: active) {
  footer { background: var(--panel) }
  .retie[aria-pressed="true"] { background: Highlight; color: HighlightText }
}
