/* Every layout, and all that changes in it. Each part's own sheet is written for a large window,
   and asks nothing about the window's size.

   Layout         It applies to a window that's          What changes most
   Wide           1151 or more wide                      The key buttons have their words
   Icons          up to 1150 wide                        Buttons lose their words
   Compact        up to 1000 wide                        The top bar's text is smaller
   Narrow         up to 699 wide                         The chords get a row of their own
   Tiny           up to 359 wide                         Next, Retie and Play lose their icons
   Cramped        up to 319 wide                         The workshop's tools take two rows
   Phone          up to 699 wide, whatever the text      The streamers and Help's keys go
   Short          up to 560 high                         The buttons under the picture are lower
   Sideways       up to 500 high, and 560 or more wide   Each bar is one row
     and small    up to 639 wide                         The chords are squeezed
     and not long up to 759 wide                         The heading makes room for the key
     and long     760 to 1150 wide                       The key buttons join the dock's row

   Those are pixels, with text of the usual size. The queries are in ems, of 16 of those pixels, so
   larger text gets the layout of a smaller window. Several layouts apply at once, and later ones win.

   What has to change together:
   - src/layouts.stet repeats, in pixels, where Narrow and Sideways begin and the picture's least
     heights. src/layouts.tests checks that they agree. It also guesses the bars' heights, so change
     those guesses if a bar gains or loses a row.
   - Wide begins where Icons ends, and a long Sideways ends there too. Phone is as wide as Narrow.
   - test/arrange.py and test/fit.py try the pixels on either side of where layouts begin.

   This sheet comes before the parts' own, so each selector here begins with the class of a part, to
   outweigh them. */

:root {
  /* How much larger than usual the browser's text is. */
  --enlarged: max(0px, 1rem - 16px);
}

/* Larger text makes the bars so tall that the page scrolls, and they'd leave too little room to press
   a kite. So the picture's least height grows for each extra pixel of text, to 500 with text of 24.
   It stops at a share of the window, so that all of the picture can be in view at once. */
.field {
  --least: 220px;
  --growth: 35;
  --most-of-window: 62dvh;
  --least-picture: clamp(var(--least), var(--least) + var(--growth) * var(--enlarged), var(--most-of-window));
}

/* Wide */
@media (min-width: 71.9375em) {
  .key-tools small { display: none }
}

/* Icons */
@media (max-width: 71.875em) {
  .tool, .panel header button { min-width: 2.3rem; padding-inline: 0.4rem }
  .tool .words { display: none }

  /* The workshop's tools keep their words, under their icons. */
  .tools > .tool { flex-direction: column; gap: 0.1rem; padding: 0.2rem 0.4rem; font-size: 0.7rem; line-height: 1 }
  .tools .words { display: block }
  .tools svg { width: 1rem; height: 1rem }
}

/* Compact */
@media (max-width: 62.5em) {
  .top-bar h1 { font-size: 1rem }
  .top-bar .caption { font-size: 0.85rem }
  .top-bar .chords { grid-template-columns: 9rem auto 9rem; min-height: 3.4rem }
  .top-bar .chord strong { font-size: 1rem }
}

/* Narrow */
@media (max-width: 43.6875em) {
  .top-bar { display: flex; flex-wrap: wrap; justify-content: end; padding: 0.6rem 0.6rem 0.2rem }
  .top-bar hgroup { flex: 1 1 7rem }
  .top-bar .chords { order: 1; width: 100%; grid-template-columns: 1fr auto 1fr }

  .stage .invitation { left: auto; right: 0.8rem; translate: none }
  .stage .invitation.beside-keys { right: 8.4rem; max-width: calc(100% - 8.7rem) }
  .stage .beside-keys svg { display: none }

  .dock { grid-template-rows: minmax(3.7rem, auto) minmax(3.4rem, auto); margin-bottom: 0.5rem; padding-inline: 0.7rem }
  .dock [role="status"] { font-size: 0.9rem }
  .dock .controls { gap: 0 }
  .dock .count { font-size: 0.9rem }
  .dock .main { min-width: 0; padding-inline: 0.6rem }
  .dock .verdict { font-size: 1.05rem }
  .dock .tools { justify-content: space-between }
  .tools > .tool { flex: auto; min-width: 0; margin: 0; padding-inline: 0.15rem }
  .tools .main svg { display: none }

  .panel .tiles { grid-template-columns: repeat(2, 1fr) }
}

/* Tiny */
@media (max-width: 22.4375em) {
  /* The key may need a line of its own, so the heading shrinks to leave the picture its room. */
  .top-bar hgroup:has(.key-name) h1 { font-size: 0.8rem }

  .dock .main svg { display: none }
  .tools > .tool { font-size: 0.6rem }
}

/* Cramped. Only larger text leaves so little room. */
@media (max-width: 19.9375em) {
  .tools > button { flex: 1 0 22%; margin: 0 }
  .tools > .tool { flex-basis: 22%; font-size: 0.7rem }
}

/* Phone. This one is in pixels, since larger text neither crowds the kites nor takes away the
   keyboard. */
@media (max-width: 699px) {
  .kite .streamer { display: none }
  .panel .help { display: block }
  .help .keys { display: none }
}

/* Short. The picture shrinks, and its strip of field too. */
@media (max-height: 35em) {
  .field .stage { --verge: calc(1.1rem + var(--enlarged)) }
  .stage .invitation { bottom: calc(0.1rem - var(--verge)); min-height: 1.9rem }
  .dock .key-tools > .tool { min-height: 1.9rem }
}

/* Sideways, which is a phone on its side. */
@media (max-height: 31.25em) and (min-width: 35em) {
  /* Play has to fit. The workshop's rungs need the height, so it scrolls. */
  .field:not(:has(.workshop)) { --least: 150px }

  .top-bar {
    display: grid;
    grid-template-columns: minmax(10rem, 1fr) minmax(0, 20.4rem) 1fr;
    column-gap: 0.5rem;
    padding: 0.3rem 0.8rem;
  }

  .top-bar .chords { order: 0; grid-template-columns: 1fr auto 1fr; min-height: 3rem }

  .dock { grid-template: minmax(3.3rem, auto) / 1fr auto; gap: 1rem; width: min(100% - 1rem, 70rem); margin-bottom: 0.3rem }
  .dock [role="status"] { border: none; font-size: 0.8rem; line-height: 1.1 }
  .dock .count { margin-right: 0.5rem }
  .dock.workshop { grid-template: repeat(2, minmax(2.3rem, auto)) / 1fr 16rem; row-gap: 0 }
  .dock.workshop .controls > button { min-height: 2.2rem }
  .dock .verdict { margin-right: 0.5rem; font-size: 1rem }
  .dock .tools { grid-column: 1 / 3 }

  /* Small. The chords give up room to the title and the buttons. */
  @media (max-width: 39.9375em) {
    .top-bar .chords { gap: 0; padding-inline: 0.2rem }
    .top-bar .chord small { letter-spacing: 0 }
    .top-bar .chord strong { font-size: 0.85rem }
  }

  /* Not long. The heading shrinks, as it does in Tiny. */
  @media (max-width: 47.4375em) {
    .top-bar hgroup:has(.key-name) h1 { font-size: 0.8rem }
  }

  /* Long. There's little field, but there's room for the key buttons in the dock's one row. */
  @media (min-width: 47.5em) and (max-width: 71.875em) {
    .dock .key-tools { position: static; grid-area: 1 / 3; background: none }
    .dock .key-tools > .tool { min-height: 2.6rem }
  }
}
