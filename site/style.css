@import "stet/look";

@palette { color: #f2b632; gray: cool }

:root {
  --radius: 12px;
  --font-size: 1rem;
  --font-heading: "Iowan Old Style", "Palatino Linotype", Palatino, Georgia, serif;
  --cream: #fff8e7;
  --ink: #1d2430;
  --gold: #ffd257;
  --bamboo: #e3cb8b;
  --panel: rgb(13 27 36 / 0.72);

  /* How much larger than usual the browser's text is. The bars' media queries follow it, being in ems. */
  --enlarged: max(0px, 1rem - 16px);
}

.white { --paper: #fffaf0 }
.red { --paper: #ff8570 }
.green { --paper: #9be387 }
.violet { --paper: #c7a6ff }
.orange { --paper: #ffb066 }
.blue { --paper: #86dcff }
.pink { --paper: #ffa9d6 }

/* The stage's drawing spills out of its row, to lie behind the bars above and below it. Where
   larger text makes the page scroll, the stage keeps enough of the window for kites to be pressed. */
.field {
  --least: 220px;
  position: relative;
  display: grid;
  grid-template: auto minmax(clamp(var(--least), var(--least) + 35 * var(--enlarged), 62dvh), 1fr) auto / minmax(0, 1fr);
  min-height: 100dvh;
  overflow: clip;
  color: var(--cream);
}

/* On a phone on its side, play has to fit. The workshop's rungs need the height, so it scrolls. */
@media (max-height: 31.25em) and (min-width: 35em) {
  .field:not(:has(.workshop)) { --least: 150px }
}

/* A swipe down the picture mustn't reload the page, which would clear the workshop's Undo. */
:root { overscroll-behavior-y: none }

.field .toasts { --toasts-inset: 7.5rem 1rem auto auto }

/* Forced colors leave the picture alone, and keep a background as clear as it was. So nothing that
   they color may let the picture through. */
@media (forced-colors: active) {
  :root { --panel: Canvas }
  button:not([aria-pressed="true"]) { background-color: ButtonFace }
  button:disabled { border-style: dashed; opacity: 1 }
}
