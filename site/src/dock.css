footer {
  position: relative;
  z-index: 1;
  display: grid;
  grid-template: minmax(2.9rem, auto) minmax(3.4rem, auto) / minmax(0, 1fr);
  width: min(100% - 1rem, 54rem);
  margin: 0 auto 0.7rem;
  padding: 0.2rem 1.1rem;
  border-radius: 1.2rem;
  background: rgb(13 27 36 / 0.86);
}

[role="status"] {
  display: flex;
  gap: 0.6rem;
  justify-content: center;
  align-items: center;
  margin: 0;
  border-bottom: 1px solid rgb(255 255 255 / 0.12);
  line-height: 1.25;
  text-align: center;
}

[role="status"] :global(.stars) { font-size: 1.3rem }
.alarm { color: #ffb4a8 }

.controls { display: flex; flex-wrap: wrap; justify-content: end; gap: 0.3rem; align-items: center }
.count { margin: 0 auto 0 0; line-height: 1.2; white-space: nowrap }
.count small { display: block; font-size: 0.72rem; letter-spacing: 0.08em; text-transform: uppercase }

.main { min-width: 6.6rem; margin-left: 0.4rem }
.retie { border: 1px solid rgb(255 255 255 / 0.35); background: rgb(255 255 255 / 0.1) }
.retie[aria-pressed="true"] { background: var(--cream); color: var(--ink) }

.workshop { grid-auto-rows: minmax(3rem, auto) }
.tools .main { min-height: 2.6rem }
.link-button { margin-left: auto }
.verdict { flex: 1 1 4rem; margin: 0; color: var(--gold); font: 600 1.2rem/1.1 var(--font-heading) }

/* Most verdicts come within a frame or two, so the words for waiting stay faint at first. */
.pending { animation: wait 0.4s ease-in }
@keyframes wait { from { opacity: 0 } }

@media (forced-colors: active) {
  footer { background: var(--panel) }
  .retie[aria-pressed="true"] { background: Highlight; color: HighlightText }
}
