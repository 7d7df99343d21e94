# Chords on a Kite String

Flute kites hum over a rice field, tied together in a branching string, and each one's height sets
its note. Swing a kite across its parent, and everything tied beyond it flips too, which turns part
of the chord upside down. The aim is to reach a target chord in as few swings as you can.

- **Swing** a kite by tapping it, by dragging it across its parent, or with Tab and Enter. Point at
  one first to see where its branch would land.
- **The ladder** sends a golden line across the sky at each of the target's notes. Press either
  chord's name to hear it note by note.
- **Retie** one branch to another kite, once in each puzzle. There are also Undo and hints.
- **Puzzles** has sixteen that run from morning to night, endless made-up ones, and a free flight,
  in which any chord that you reach can be sent to a friend as a challenge.

All the sound is synthesized in the browser. Best results and the Mute setting are kept there too,
but a puzzle that's half done starts over after a reload.

It's written in Stet, whose pages are experimental. It has only been tried in Chromium.

    stet run --watch                  # serves it at http://127.0.0.1:8080
    stet prove --thorough             # proves the claims
    stet test --thorough --scripts    # runs the tests, some of them in Chromium
    stet release                      # writes the site to site/dist

## Where the brief was silent

- A step is a semitone, so that a swing keeps each interval's size to the ear as well as on the
  ladder. That's why a mirrored major chord is a minor one. The lowest step is G3, and there's no
  ceiling: the ladder grows to fit.
- The white kite is held from the ground. It has no parent, so it can't be swung or retied.
- A retie moves no kite, and isn't counted as a swing. Par is the fewest swings with its help.
- The target's notes have to be in their own octaves. Several kites may share one.
- Once the target is sounding, the kites hold still until you undo, start over or go on.
- Undo takes a swing off the count, and hints cost nothing.

## What's proved

These hold for any string of kites. They say nothing of a move that overflows an Int, but no height
on the page comes near that.

- Every kite is a whole number of steps above the ground, and at least one.
- A swing mirrors the kite and all those beyond it about its parent. It moves no other kite and
  changes no knot, and every interval along the string keeps its size.
- A kite that has a parent is refused its swing just when that would ground a kite. A move that's
  refused changes nothing and isn't counted.
- A swing that was allowed can always be swung back, which puts every kite where it was.
- The string is always one tree, with no loop and no loose branch. A retie changes one kite's parent
  and no height, and an attempt has at most one retie.
- A target is met just when the notes sounding are its notes, whichever kites hum them.
- A solution at par earns three stars, and a longer one earns one or two. Recording a result never
  loses a best result or makes one worse.

## What's only tested

- **Par and hints.** The solver is compared with a slow model on random strings of four kites. Each
  of the sixteen puzzles is solved at par on the page, by following its hints. Made-up puzzles are
  solved for a sample of seeds.
- **The page.** That a tap, a drag or a key makes the move that it should; Undo; saving; links; and
  the notes, chord names, strings, counts and stars that are shown.
- **The sound.** Tests check which frequencies are asked for and when, and that Chromium accepts
  the flutes. The pitches that come out were measured once by hand. Nobody has listened to them.

## The files

They're in site/src, with their tests and style sheets beside them.

| | |
|-|-|
| The rules | ties, rig, flight, harmony, puzzle, scores |
| Puzzles | day has the sixteen, wind makes up others, and solver finds par |
| State | game, outing (the address), hands (taps and drags), keys, sound, picture |
| Geometry | stage, motion, fold, slack |
| Views | app, top_bar, dock, advice, sky, ladder, kite, paper, preview, scenery, egrets, chooser, help, controls |
| The synthesizer | flutes |

It uses Stet's look, icons, dialog, toasts, tooltips, shortcuts and extra/undo. It leaves out tabs,
since all the puzzles fit in one dialog, and the shortcuts' palette, since there are only eight.
