header, footer { position: relative; z-index: 1 }
h1, p { margin: 0 }
small, strong { display: block }
small { font-size: 0.72rem; letter-spacing: 0.08em; text-transform: uppercase; color: inherit; opacity: 0.85 }

header {
  display: grid;
  grid-template-columns: 1fr auto 1fr;
  gap: 0.5rem 1rem;
  align-items: center;
  width: min(100%, 110rem);
  margin-inline: auto;
  padding: 0.9rem 1.5rem 0.4rem;
}

h1 { font-size: 1.35rem; font-weight: 600; line-height: 1.25; color: inherit }
.title { color: inherit; opacity: 0.9 }

.chords {
  display: grid;
  grid-template-columns: minmax(11rem, 1fr) auto minmax(11rem, 1fr);
  gap: 0.5rem;
  align-items: center;
  height: 3.9rem;
  padding-inline: 0.5rem;
  border-radius: 1.2rem;
  background: var(--panel);
  text-align: center;
}

.chords strong { font: 600 1.25rem/1.15 var(--font-heading) }
.chord { padding: 0.3rem; border-radius: 0.8rem; color: inherit; text-align: center }
.chord:hover { background: rgb(255 255 255 / 0.1) }
.chord :global(svg) { width: 0.8em; height: 0.8em; margin-left: 0.5em; fill: currentColor; vertical-align: -0.05em }
.wanted { color: var(--gold) }

nav { display: flex; gap: 0.2rem; justify-content: end }
nav button { color: inherit }

footer {
  grid-row: 3;
  display: grid;
  grid-template-rows: 2.9rem 3.2rem;
  width: min(100% - 1rem, 54rem);
  margin: 0 auto 0.8rem;
  padding: 0.2rem 1.1rem 0.4rem;
  border-radius: 1.2rem;
  background: rgb(13 27 36 / 0.86);
}

[role="status"] { align-content: center; border-bottom: 1px solid rgb(255 255 255 / 0.12); text-align: center; line-height: 1.25 }
.alarm { color: #ffb4a8 }

.controls { display: flex; gap: 0.3rem; align-items: center }
.count { margin-right: auto; line-height: 1.2; white-space: nowrap }
.controls button { min-height: 2.6rem; white-space: nowrap }

.main { min-width: 6.6rem; margin-left: 0.4rem }
.retie { border: 1px solid rgb(255 255 255 / 0.35); background: rgb(255 255 255 / 0.1) }
.retie[aria-pressed="true"] { background: var(--cream); color: var(--ink) }

.stars { margin-right: 0.5rem; color: rgb(255 255 255 / 0.22); letter-spacing: 0.1em; white-space: nowrap }
.earned { color: var(--gold) }
[role="status"] .stars { font-size: 1.25rem }

@media (max-width: 1000px) {
  h1 { font-size: 1.05rem }
  .chords { grid-template-columns: minmax(8rem, 1fr) auto minmax(8rem, 1fr) }
  .chords strong { font-size: 1.05rem }
  .words { display: none }
}

@media (max-width: 699px) {
  header { grid-template-columns: 1fr auto; padding: 0.6rem 0.6rem 0.2rem }
  .title { font-size: 0.85rem }
  .chords { grid-area: 2 / 1 / 3 / 3; grid-template-columns: 1fr auto 1fr; height: 3.4rem }
  footer { grid-template-rows: 3.7rem 3.2rem; margin-bottom: 0.5rem; padding-inline: 0.7rem }
  [role="status"] { font-size: 0.9rem }
  .controls { gap: 0 }
  button { min-width: 2.6rem; padding-inline: 0.5rem }
}
