@import "stet/look";
@import "./layouts.css";

@palette { color: #f2b632; gray: cool }

:root {
  --radius: 12px;
  --font-size: 1rem;
  --font-heading: "Iowan Old Style", "Palatino Linotype", Palatino, Georgia, serif;
  --cream: #fff8e7;
  --ink: #1d2430;
  --gold: #ffd257;
  --bamboo: #e3cb8b;
  --panel: rgb(13 27 36 / 0.72);
}

.white { --paper: #fffaf0 }
.red { --paper: #ff8570 }
.green { --paper: #9be387 }
.violet { --paper: #c7a6ff }
.orange { --paper: #ffb066 }
.blue { --paper: #86dcff }
.pink { --paper: #ffa9d6 }

/* The stage's drawing spills out of its row, to lie behind the bars above and below it. */
.field {
  position: relative;
  display: grid;
  grid-template: auto minmax(var(--least-picture), 1fr) auto / minmax(0, 1fr);
  min-height: 100dvh;
  overflow: clip;
  color: var(--cream);
}

/* A swipe down the picture mustn't reload the page, which would clear the workshop's Undo. */
:root { overscroll-behavior-y: none }

.field .toasts { --toasts-inset: 7.5rem 1rem auto auto }

/* Forced colors leave the picture alone, and keep a background as clear as it was. So nothing that
   they color may let the picture through. */
@media (forced-colors: active) {
  :root { --panel: Canvas }
  button:not([aria-pressed="true"]) { background-color: ButtonFace }
  button:disabled { border-style: dashed; opacity: 1 }
}
