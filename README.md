# Chords on a Kite String

Flute kites hum over a rice field, tied together in a branching string, and each one's height sets
its note. Swing a kite across its parent, and everything tied beyond it flips too, which turns part
of the chord upside down. The aim is to reach a target chord in as few swings as you can.

- **Swing** a kite by tapping it, by dragging it across its parent, or with Tab and Enter. Point at
  one first to see where its branch would land.
- **The ladder** sends a golden line across the sky at each of the target's notes. Press either
  chord's name to hear it note by note.
- **Retie** one branch to another kite, once in each puzzle. There are also Undo and hints.
- **Key up** and **Key down** put a puzzle in a key that suits your voice or your instrument.
- **Puzzles** has sixteen that run from morning to night, endless made-up ones, and a free flight,
  in which any chord that you reach can be sent to a friend as a challenge.
- **The workshop**, which is in Puzzles too, is for tying a puzzle of your own and sending its link.

All the sound is synthesized in the browser. Best results, unfinished attempts, the workshop's draft
and the Mute setting are kept there too.

It's written in Stet, whose pages are experimental. It has only been tried in Chromium.

    stet run --watch                  # serves it at http://127.0.0.1:8080
    stet prove --thorough             # proves the claims
    stet test --thorough --scripts    # runs the tests, which need Chromium and Python 3
    stet release                      # writes the site to site/dist

## The owner's answers

- A solution isn't kept to be played back later. A puzzle that was left solved opens afresh, and a
  solved wild puzzle or challenge leaves no record.
- Saved stars are believed, even if their text was edited.
- A retie may take a kite out of hearing.
- Free flight always starts a new sky.
- Each note has one spelling, whatever the chord, so E major reads E, A♭, B.
- It can be played without sight, as the next section says.

## Without sight

A screen reader is given what the picture gives the eye. Every list of notes goes from the lowest
up, with each note once, spelled as on the ladder.

- **The target** reads with its notes: "Target: G major 7. G4, B4, D5, F♯5. Listen". Next leaves the
  focus on the new puzzle's.
- **The standing** is the count, the sky's chord, and the notes that are missing or extra: "1 swing.
  E minor 7. Missing F♯5. Extra E4." A free flight's has the sounding notes instead. It's announced
  when a puzzle opens and after each swing, Undo, Redo and Start over, and can be read again for as
  long as the puzzle is unsolved. A retie is announced as "Tied the violet kite to the red kite."
  A solution, a refusal, a hint and a playback say only what the dock shows.
- **Each kite** gives its note and its place on the string, and then "on target" or "off target" if
  there's a target. If it can be asked to swing, it ends with what that would do: "swings to B4,
  taking green to E4", or "would ground the violet kite". During a retie it ends with "has a ring"
  instead, if it has one.

A new puzzle's standing is announced half a second after it opens, since a screen reader misses what
comes with the page or from behind a dialog. Undoing or redoing a retie announces the standing, and
an Undo or a Redo that has nothing to do doesn't. While a free flight is played back, the standing
that's there to be read follows the sky.

Two rules must always hold.

- What a screen reader is told agrees with the picture. In an unsolved puzzle, at least one note is
  called missing or extra, and none that isn't.
- A swing does just what its kite said that it would, and is refused just when the kite said so.

## Another key

Key up and Key down, and the Up and Down keys, work in the day's puzzles, wild ones, challenges and
home-made ones. A free flight and the workshop have no key to change.

- **A press** takes every kite and golden line a semitone up or down, to at most six from the
  puzzle's own key. The hum, every name, playback and what a screen reader is told all follow.
- **Beside the title** is "Key +2" or "Key −1", and nothing in the puzzle's own key. Each change is
  announced in those words, or as "Original key.", and then the standing if there is one.
- **The attempt carries on,** even if it's solved, and a solution in any key earns the stars. A
  change ends a hint, a drag, a half-made retie or a playback. It's no step for Undo, and Undo, Redo
  and Start over leave it alone.
- **It isn't kept,** and isn't in the address. A puzzle always opens in its own key, which is also
  the one that Puzzles and Edit use.

Two rules must always hold.

- A change of key keeps every interval, in the sky and in the target. Changing it and changing it
  straight back leaves the attempt as it was.
- What's heard, what's shown and what a screen reader is told are always in the same key.

Where its ticket was silent:

- **The ground changes key too.** So the kites and lines keep their places in the picture, while
  their notes and the ladder's rungs are renamed. If the ground stayed put, Key down or a later Undo
  could ground a kite, and Key up would allow swings that beat par and can't be resumed after a
  reload. As it is, every puzzle has all thirteen keys, with the same swings refused in each.
- Up or Down does nothing at all when its button is unavailable, so a hint or a playback goes on.
- Picking the puzzle that's already open, in Puzzles, puts it back in its own key.
- A chord that's being played note by note goes on in the new key. A solution's ringing is cut short.
  As after a swing, the flutes glide to their new notes, and the echo takes a moment to die away.
- The buttons are on a tab above the dock, which has no room for them on a phone.

## The workshop

It's at `?workshop`. Its sky hums while it's edited, and nothing swings. A draft has two to seven
kites and up to seven golden lines, all from G3 to C6, and begins as G4, B4 and D5 with no target.

- **Picking or moving** a kite chooses it. A drag, or Up and Down, moves that kite alone.
- **Add** ties the next color to the chosen kite, at its height. **Remove** takes the chosen kite
  away, unless it's white, and ties its children to its parent. **Retie** can be used again and again.
- **A rung** turns its golden line on or off.
- **The verdict** is the first that applies of "The strings are too long.", "Set a target.",
  "Sounding already.", "Out of reach.", "Par 3, with the retie." and "Par 3." The strings are too
  long if white's height, plus their lengths out to some kite, is above C7.
- **Ideas** lists each named chord on the ladder that would have a par, by par and then by its notes.
- **Undo and Redo** go an edit at a time, and a whole drag or Start over is one edit. The draft is
  kept in the browser, and a damaged one opens as the first sky.
- **Play and Copy link** need a par. A link such as `?kites=13-17-20&knots=0-1&chord=6-9-13` has the
  heights, the parent of each kite after white, and the target. It plays as a challenge does, and
  only its Edit button changes the draft. One that the workshop couldn't have given is refused,
  though its target's notes may be in any order, or repeated.
- **Edit** first asks "Replace your draft?", unless the draft is the first sky, or already has this
  puzzle's kites, knots and target. The draft that counts is the latest, from whichever tab. Keep my
  draft has the focus, and it or Escape leaves the draft and the attempt alone. Replace is one edit.
- **A screen reader** reads kites as in play, without the swing, and rungs as their notes, on or
  off. Each edit is announced with the verdict.

Three rules must always hold.

- Edit never replaces a draft that someone tied unless they agree.
- The verdict and Ideas are true of the sky that's showing. Each par can be met and can't be beaten,
  and "Out of reach" means that no play gets there.
- A copied link opens exactly the kites, knots, target and par that the workshop showed, for anyone.

Where its ticket was silent:

- The search runs beside the page, so that a drag never waits for it. Until it has caught up with
  the sky, the dock says "Working it out…" in place of a par or "Out of reach.", and Play and Copy
  link are unavailable. With seven kites, that took under a tenth of a second on a desktop.
- One kite is always chosen, and it's white at first. A pick during a retie chooses too. Choosing is
  no edit, but Undo brings back the kite that was chosen.
- The Up and Down keys move the kite that has the focus, or else the chosen one. The dock has Up and
  Down buttons too, since a phone has no arrow keys and a screen reader may keep them for itself.
- Whatever leaves the draft as it was is no edit, such as Edit on the puzzle that's already there.
  Escape drops a drag, and so does any other edit.
- Two tabs share one draft. An edit in one shows in the other, and clears that one's Undo. If that
  happens while Edit is asking, Replace replaces the newer draft, and Undo brings that one back.
- A link's numbers have to be written as the workshop writes them, so "013" is refused.

## Dragging

A drag asks for a swing only if it's let go having pulled as far as the parent's height, or beyond.
Short of that, the kite falls back, with no swing and no refusal. It's the pull that counts, even
where the ground holds the branch back. A kite that's level with its parent needs a pull of about a
step and a third, either way.

One rule must always hold: a drag that stops short of the kite's parent never swings it.

Where its ticket was silent:

- The pixel that's nearest to the parent's height counts as level with it.
- A press that moves less than ten pixels is a tap, and not a drag. On a short phone, that can be
  more than a step.

## Windows, text and themes

- **Larger text.** Nothing in the top bar or the dock is cut off at the side, or covers anything else
  there, with text of up to 24 pixels in a window at least 390 wide, or up to 32 in one at least 1280
  wide. The page may scroll up and down. The picture's own labels don't grow with the text.
- **A short phone on its side.** With text of the usual size, play fits without scrolling, down to 568
  by 320. The workshop may scroll there.
- **A swipe** on the picture scrolls the page whenever that's taller than the window, unless it begins
  on a kite.
- **Stars** that were earned are solid, and the others are outlines, with or without forced colors.
- **With forced colors,** every button has a solid background, and an unavailable one a dashed edge.

One rule must always hold: within these limits, every button can be seen and pressed, and the stars
that are seen are those that were earned.

## Where the brief was silent

- A step is a semitone, so that a swing keeps each interval's size to the ear as well as on the
  ladder. That's why a mirrored major chord is a minor one. The lowest step is G3 in a puzzle's own
  key, and there's no ceiling: the ladder grows to fit.
- The white kite is held from the ground. It has no parent, so it can't be swung or retied.
- A retie moves no kite, and isn't counted as a swing. Par is the fewest swings with its help.
- The target's notes have to be in their own octaves. Several kites may share one. Only one of them
  then plays at full strength, since two equal flutes can cancel each other out.
- Once the target is sounding, the kites hold still until you undo, start over or go on.
- Asking to hear a chord turns Mute off.
- Undo takes a swing off the count, and hints cost nothing.
- An unfinished puzzle or a free flight opens where it was left, and Undo goes back through its
  moves. What had been undone isn't kept, and a puzzle that was left solved opens afresh. If two
  tabs play the same puzzle, the one that moved last is kept.
- A link opens the same puzzle for whoever follows it, now and after any later change.

## What's proved

These rules hold for any string of kites, short of heights too large for the computer to count,
which the page never comes near. The proofs cover the rules alone, so these are only tested:

- that the page gives a rule the sky that's showing, and draws, sounds or words its answer rightly
- that Undo, Redo and a reload bring back the right attempt or draft, and that anything is saved
- that a link's address is written and read rightly
- that the search for a hint, a par or a wild puzzle finishes, and how soon

**Moves**

- Every kite is a whole number of steps above the ground, and at least one.
- A swing mirrors the kite and all those beyond it about its parent. It moves no other kite and
  changes no knot, and every interval along the string keeps its size.
- A kite that has a parent is refused its swing just when that would ground a kite, and the refusal
  names one that it would. A move that's refused changes nothing and isn't counted.
- A swing that was allowed can always be swung back, which puts every kite where it was.
- The string is always one tree, with no loop and no loose branch. A branch may be retied to any
  kite outside it but its parent. That changes one kite's parent and no height, and an attempt has
  at most one retie.
- The kites are always where the attempt's moves have put them, and the count is the number of its
  swings. A playback's stages are those same moves, in order from the start.
- A target is met just when the notes sounding are its notes, whichever kites hum them.

**Par and hints**

- From anywhere in an attempt, the way that's found for a hint is allowed and reaches the target,
  and no other way has fewer swings. If no way is found, there isn't one.
- A wild puzzle's or a challenge's par can be met and can't be beaten. The sixteen puzzles' pars are
  written by hand, and are only tested.
- A challenge starts as its free flight did, and any new chord that can be reached there makes one.

**Stars**

- A solution at par earns three stars, one or two swings more earn two, and any longer one earns one.
- Each of the sixteen puzzles gets a result only from an attempt that solves it from its own start,
  and has no stars until then. A new result never replaces a better one, or changes another
  puzzle's. Saved results aren't checked again, so any that were edited by hand are believed.

**The ladder**

- In play, its top is above every kite, every note of the target, and anywhere that the next swing
  could put a kite.

**Another key**

- The key is within six semitones of the puzzle's own. A step up or down is one semitone, is refused
  just at the ends, and is undone by a step the other way.
- A key moves every note by the same number of semitones, so every interval is kept. Turning a note
  into its name or its frequency is only tested.
- It's only tested that what's heard, shown and told is all in one key, and that a change of key
  leaves the attempt, its par and its stars alone.

**Without sight**

- The missing notes are just the target's that no kite hums, and the extra ones are just those
  sounding that aren't the target's. Until the target is met, some note is missing or extra.
- A kite warns of grounding just when its swing would be refused, and names a kite that would come
  down. If several would, it's only tested that the refusal names the same one.
- Otherwise a kite gives the heights where it and each kite beyond it would land, in order. No other
  kite would move.

**The workshop**

- A draft always has two to seven kites on one string, and at most seven lines, all from G3 to C6.
- Moving a kite changes its height and nothing else, and stops at the ladder's ends.
- Add ties a new kite to a parent, at the parent's height. Remove ties a kite's children to its
  parent. Neither changes any other knot, any other kite's height or the target.
- A rung changes only its own line, and is refused just when that would be the eighth.
- The verdict is the first that applies, and never comes from a search of another sky. Its par can
  be met and can't be beaten, it's "with the retie" just when swings alone can't do it in so few, and
  "Out of reach" means that no play gets there.
- Ideas has just the named chords on the ladder that would have a par, once each and with that par.
  Their order, and which chords have names, are only tested.
- The numbers that are written for a link read back as the same kites, knots and target. They give
  the verdict's par, or none if it has none. Opening a puzzle with these is only tested, and so is
  refusing numbers that the workshop couldn't have written.

## What's only tested

- **The page.** Random games on the sixteen puzzles are played beside a slow model, which shares no
  code with the rules. After each swing, retie, hint, Undo, Redo, Start over, change of key, reload
  or look at another puzzle, the notes, strings, count, stars, key and frequencies have to agree.
  Examples cover taps, drags, previews, playback, chord names, saving from two tabs, the cases for
  another key, and fitting six sizes of window. After every event in a test, the attempt has to have
  begun at the open puzzle's start, and a free flight or the workshop has to be in its own key.
- **Without sight.** No real screen reader was used, and no blind player has tried it. So nobody has
  heard how one pronounces ♯ and ♭, or whether it keeps the single-letter keys for itself.
  - The model's games compare each kite's whole description, the standing and what's announced.
  - Other random games, which include a free flight, playbacks, half-made reties and other keys,
    compare those words with the picture, and hold each swing to what its kite said.
  - site/test/overhear.py plays the built page by Chromium's keyboard, reads its accessibility tree,
    and records each change to a live region. It checks that a change is said once, even in the same
    words as the last, that a refusal, a hint, a playback and a solution add nothing, and that the
    target is already the new one when Next gives it the focus.
- **The workshop.** Random edits are made beside the slow model, on skies that start with two to five
  kites. After each, the kites, knots, lines, verdict and its announcement have to agree. Ideas is
  compared too, and a last link is opened in another browser. Examples cover the ticket's cases,
  drags, damaged drafts, two tabs, and pressing every kite, rung and button in six sizes of window.
  handle.py times a verdict and Ideas for seven kites, and holds the search back to check that a drag
  goes on with no stale par. overhear.py checks that an edit is said once. Smoothness was measured
  by hand: a drag of seven kites lost no frame, and ran at half the rate on a CPU slowed four times.
- **Edit's question.** Other tabs save random drafts before the press and during the question, heard
  or not. It has to ask just when the latest would be lost, and only Replace may change that draft.
- **Drags.** Random ones are made by mouse and finger, of any kite in the sixteen puzzles. Each has to
  swing, or be refused, just when it's let go at the parent or beyond.
- **The ladder's labels.** In random challenges, keys and sizes of window, none may cover another.
- **Par, a second way.** The model works out par for all sixteen puzzles, for a sample of wild ones,
  and from partway through a flight of seven kites. Each of the sixteen is also solved at par on the
  page, by following its hints.
- **Links.** The sixteen puzzles, 500 wild ones and 2,000 free skies are compared with what their
  links first opened. The other seeds were run once by hand, and each gave a puzzle.
- **The sound.** site/test/listen.py plays the built page in Chromium, renders its real synthesizer
  to memory, and measures what comes out. In chords from C♯3 to B6, each kite's note has to be
  audible and within a tenth of a semitone, with no stray note or clipping. It also checks Mute, a
  solution's ringing, two kites on one note, and that a change of key retunes the flutes and stops
  the ringing. Nobody has listened to it, and no test has a real sound device.
- **Larger text and short phones.** site/test/enlarge.py and fit.py put the built page in random
  windows within the limits, with its longest names and messages. No word or button may be cut off
  or cover another, or a kite's wing, and every button has to take a press. fit.py also checks
  that play doesn't scroll, and which swipes do. Fingers are only emulated, and fonts vary by device.
- **Stars and contrast.** site/test/see.py reads the built page's pixels, in light and dark themes,
  with and without forced colors. The solid stars have to be those that were earned. At each of the
  four hours, a button's icon and words need a contrast of 3 to 1 with what's behind them, unless
  it's unavailable and colors aren't forced. Forced colors are only emulated.
- **The mouse and keys.** site/test/handle.py uses Chromium's own. It presses a kite with each
  button, moves it along nine paths, and lets go, presses Escape or loses the release. Only a tap or
  a drag across may swing it. It also covers which kite a tap goes to on a small screen, which first
  keys start the sound, and a link that can't be copied.

## The files

They're in site/src, with their tests and style sheets beside them.

| | |
|-|-|
| The rules | ties, rig, flight, harmony, transposition (the key), puzzle, scores, and mode for a retie's two picks |
| The workshop's rules | draft, survey (every chord in reach), verdict, home_made (its links) |
| For a screen reader | standing, forecast, and the view narrator |
| Puzzles | day has the sixteen, wind makes up others, and solver finds par |
| State | game, outing (the address), hands (taps and drags), workshop, tugging (its drags), scene (whose sky it is), keys, sound, picture |
| Geometry | stage, motion, fold, slack |
| Views | app, top_bar, dock, key_tools, advice, sky, ladder, rungs, kite, paper, preview, scenery, egrets, chooser, ideas, help, controls |
| The synthesizer | flutes |
| Checks | proofs/solver has the solver's lemmas, and model.tests the slow model |

It uses Stet's look, icons, dialog, toasts, tooltips, shortcuts and extra/undo. It leaves out tabs,
since all the puzzles fit in one dialog, and the shortcuts' palette, since there are only ten.
Ideas isn't an extra/data_table, since each entry is one button in a fixed order, with nothing to
sort or filter. The rungs don't use list_keys, since Up and Down belong to the kites, so Tab goes
through them.
