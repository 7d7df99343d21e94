header {
  z-index: 1;
  display: grid;
  grid-template-columns: 1fr auto 1fr;
  gap: 0.5rem 1rem;
  align-items: center;
  width: min(100%, 110rem);
  margin-inline: auto;
  padding: 0.9rem 1.5rem 0.4rem;
}

h1 { margin: 0; font-size: 1.35rem; font-weight: 600; line-height: 1.25; color: inherit }
.caption { display: flex; flex-wrap: wrap; column-gap: 0.5rem; margin: 0; color: inherit }
.title { opacity: 0.9 }
.key-name { white-space: nowrap }
nav { display: flex; justify-content: end }

.chords {
  display: grid;
  grid-template-columns: 11.5rem auto 11.5rem;
  gap: 0.3rem;
  align-items: center;
  min-height: 3.9rem;
  padding-inline: 0.4rem;
  border-radius: 1.2rem;
  background: var(--panel);
}

/* A name of two lines takes the room of its padding, so that the picture holds still. */
.chord { display: block; margin-block: -0.3rem; padding: 0.3rem; border-radius: 0.8rem; color: inherit; text-align: center }
button.chord:hover { background: rgb(255 255 255 / 0.1) }
.chord small { display: block; color: inherit; font-size: 0.72rem; letter-spacing: 0.08em; text-transform: uppercase }
.chord strong { display: block; font: 600 1.2rem/1.1 var(--font-heading) }
.chord :global(svg) { width: 0.8em; height: 0.8em; margin-left: 0.5em; fill: currentColor; vertical-align: -0.05em }
.wanted { color: var(--gold) }
