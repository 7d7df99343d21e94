# Chords on a Kite String

This is a musical puzzle for a web browser. Flute kites hum over a rice field, tied together in a
branching string, and each one's height sets its note. When you swing a kite across its parent,
everything tied beyond it flips too, which turns part of the chord upside down. The aim is to reach
a target chord in as few swings as you can. The page makes all its own sound, and can be played
without sight.

## Running it and playing

It's written in Stet, whose pages are experimental. Run this from the project's top folder:

    stet run --watch

1. Open <http://127.0.0.1:8080/?puzzle=3>, and press "Hear the kites hum". The kites are on G4, E♭4,
   B♭4 and D5. The ladder's golden lines mark the target, which is G major 7.
2. Point at the red kite to see where it would land, and click it. It swings across the white kite
   to B4, and takes the green kite down to E4.
3. Click the green kite, which swings across the red one to F♯5. You earn three stars, and the dock
   under the picture says "G major 7 in 2 swings, the fewest possible."

Next goes on to another puzzle, and Help lists the keys. Puzzles has sixteen that run from morning
to night, endless wild ones that the wind makes up, a free flight with no target, and a workshop for
tying your own. Any chord that you reach in a free flight can be sent to a friend as a challenge.

A programmer also needs these commands. The tests need Chromium and Python 3.

    stet prove --thorough             # proves the claims
    stet test --thorough --scripts    # runs the tests
    stet release                      # writes the site to site/dist

## The rules

### What must always hold

1. Every height is a whole number of steps, and a swing that would ground any kite is refused.
2. A swing mirrors a kite, and all those beyond it, about its parent. Every interval along the
   string keeps its size.
3. The target is judged by the notes that are sounding, whichever kites hum them.
4. A drag that stops short of the kite's parent never swings it.
5. What's heard, what's shown and what a screen reader is told all agree, and are in the same key.
   In an unsolved puzzle, at least one note is called missing or extra, and none that isn't.
6. A swing does just what its kite told a screen reader that it would, and is refused just when the
   kite said so.
7. A change of key keeps every interval, in the sky and in the target. Changing it and changing it
   straight back leaves the attempt as it was.
8. The workshop's verdict and Ideas are true of the sky that's showing. Each par can be met and
   can't be beaten, and "Out of reach" means that no play gets there.
9. A link opens the same puzzle for anyone, now and after any later change. One from the workshop
   opens exactly the kites, knots, target and par that were shown there.
10. Edit never replaces a draft that someone tied unless they agree.
11. Within the limits on windows and text, every button can be seen and pressed, and the stars that
    are seen are those that were earned.

### Notes and moves

- A step is a semitone, so a mirrored major chord is a minor one. The lowest step is G3 in a
  puzzle's own key. There's no ceiling, and the ladder grows to fit.
- Each note has one spelling, whatever the chord, so E major reads E, A♭, B.
- You swing a kite by tapping it, by dragging it across its parent, or with Tab and Enter. The white
  kite is held from the ground, so it can't be swung or retied.
- Once in each puzzle, you may retie a branch to another kite. That moves no kite and isn't a swing.
- The target's notes have to be in their own octaves, and several kites may share one. Once the
  target is sounding, the kites hold still until you undo, start over or go on.
- Par is the fewest swings, with the retie's help. It earns three stars, one or two swings more earn
  two, and any longer solution earns one. Undo takes a swing off the count, and hints cost nothing.

### Dragging

- A press that moves less than ten pixels is a tap. On a short phone, that can be more than a step.
- A drag asks for a swing if it's let go at the pixel nearest to the parent's height, or beyond.
  Otherwise the kite falls back, with no refusal. It's the pull that counts, even where the ground
  holds the branch back.
- A kite that's level with its parent needs a pull of about a step and a third, either way.

### Sound

- Pressing either chord's name plays it note by note, and turns Mute off.
- Where kites share a note, only one plays at full strength, since equal flutes can cancel out.

### Changing key

- Key up and Key down, or the Up and Down keys, move every kite and golden line by a semitone, to at
  most six from the puzzle's own key. A free flight and the workshop have no key to change. The
  buttons are on a tab above the dock, and Up or Down does nothing at all while its button is
  unavailable.
- The ground changes key too, so everything keeps its place in the picture and is only renamed. That
  way, all thirteen keys refuse the same swings and have the same par.
- "Key +2" or "Key −1" shows beside the title, and nothing does in the puzzle's own key.
- The attempt carries on, even if it's solved, and a solution in any key earns the stars. A change
  isn't a step for Undo, and Undo, Redo and Start over leave the key alone.
- A change ends a hint, a drag, a half-made retie, a playback and a solution's ringing. A chord
  that's being played note by note goes on in the new key. As after a swing, the flutes glide to
  their new notes, and the echo takes a moment to die away.
- The key isn't saved, and isn't in the address. A puzzle always opens in its own key, even if you
  pick the one that's already open, and that's also the key that Puzzles and Edit use.

### What's saved

- The browser keeps the best results for the sixteen puzzles, unfinished attempts, the workshop's
  draft and the Mute setting. Saved stars are believed, even if their text was edited.
- An unfinished puzzle or free flight opens where it was left, and Undo goes back through its moves.
  What had been undone isn't kept. Picking Free flight in Puzzles always starts a new sky.
- A solution isn't kept to be played back later. A puzzle that was left solved opens afresh, and a
  solved wild puzzle or challenge leaves no record.
- If two tabs play the same puzzle, the one that moved last is kept. Two tabs share one draft, so an
  edit in one shows in the other and clears that one's Undo. A damaged draft opens as the first sky.

### The workshop

It's at `?workshop`. Its sky hums while it's edited, and nothing swings. A draft has two to seven
kites and up to seven golden lines, all from G3 to C6. The first sky is G4, B4 and D5, with no
target.

- One kite is always chosen, and it's white at first. Picking or moving a kite chooses it, even
  during a retie. A drag, or the Up and Down buttons, moves that kite alone. The Up and Down keys
  move the kite that has the focus, or else the chosen one. Escape or any other edit drops a drag.
- Add ties the next color to the chosen kite, at its height. Remove takes the chosen kite away,
  unless it's white, and ties its children to its parent. Retie can be used again and again, and
  pressing a rung turns its golden line on or off.
- Undo and Redo go an edit at a time, and bring back the kite that was chosen. A whole drag, Start
  over or Replace is one edit. Whatever leaves the draft as it was, such as choosing, is no edit.
- The verdict is the first that applies of "The strings are too long.", "Set a target.", "Sounding
  already.", "Out of reach.", "Par 3, with the retie." and "Par 3." The strings are too long if
  white's height, plus their lengths out to some kite, is above C7.
- A drag never waits for the search. Until that has caught up, the dock says "Working it out…" in
  place of a par or "Out of reach.", and Play and Copy link are unavailable.
- Ideas lists each named chord on the ladder that would have a par, by par and then by its notes.
- Play and Copy link need a par. A link such as `?kites=13-17-20&knots=0-1&chord=6-9-13` has the
  heights, the parent of each kite after white, and the target. It plays as a challenge does. One
  that the workshop couldn't have written is refused, even for a number such as "013", though its
  target's notes may be in any order, or repeated.
- Such a puzzle changes the draft only by its Edit button. That first asks "Replace your draft?",
  unless the draft is the first sky, or already has this puzzle's kites, knots and target. Keep my
  draft has the focus, and it or Escape leaves the draft and the attempt alone. The draft that
  counts is the latest from any tab, even one that's saved during the question, and Undo brings it
  back.

### Screen readers

Every list of notes goes from the lowest up, with each note once, spelled as on the ladder.

- The target reads with its notes, as in "Target: G major 7. G4, B4, D5, F♯5. Listen". Next leaves
  the focus on the new puzzle's target.
- Each kite gives its note and its place on the string, and then "on target" or "off target" if
  there's a target. If it can be asked to swing, it ends with what that would do, such as "swings to
  B4, taking green to E4" or "would ground the violet kite". During a retie, it ends with "has a
  ring" instead, if it has one.
- The *standing* is the count, the sky's chord, and the notes that are missing or extra, as in "1
  swing. E minor 7. Missing F♯5. Extra E4." A free flight's has the sounding notes instead. It can
  be read for as long as the puzzle is unsolved, and follows the sky while a free flight is played
  back.
- The standing is announced after each swing and Start over, and after each Undo or Redo that does
  something, even to a retie. It's also announced half a second after a puzzle opens, since a screen
  reader misses what comes with the page or from behind a dialog.
- A retie is announced as "Tied the violet kite to the red kite." A change of key is announced as
  "Key +2." or "Original key.", and then the standing if there is one. A solution, a refusal, a hint
  and a playback say only what the dock shows.
- In the workshop, kites read as in play but without a swing, and each rung reads as its note, on or
  off. Each edit is announced with the verdict.

### Windows and themes

- A swipe on the picture scrolls the page whenever that's taller than the window, unless it begins
  on a kite.
- Stars that were earned are solid, and the others are outlines, with or without forced colors.
- With forced colors, every button has a solid background, and an unavailable one has a dashed edge.

### Limits

- Nothing in the top bar or the dock is cut off at the side, or covers anything else there, with
  text of up to 24 pixels in a window at least 390 wide, or up to 32 in one at least 1280 wide. The
  page may then scroll up and down. The picture's own labels don't grow with the text.
- With text of the usual size, play fits a phone on its side without scrolling, down to 568 by 320.
  The workshop may scroll there.
- A retie may take a kite out of hearing.
- A double click on Next, or on the workshop's Play, starts a retie in the puzzle that opens, since
  Retie takes that button's place.
- Holding M or R turns Mute or Retie on and off with each repeat, and on a Russian layout the key in
  Y's place doesn't redo.

## What's proved

These hold for any string of kites, short of heights too large for the computer to count, which the
page never comes near.

- **Swings.** Every kite is a whole number of steps above the ground, and at least one. A swing
  mirrors its branch, keeps the size of every interval along the string, changes nothing else, and
  can be swung back. A kite that has a parent is refused just when its swing would ground a kite,
  and the refusal names one that it would.
- **Reties.** The string is always one tree. A branch may be retied to any kite outside it but its
  parent. That changes one kite's parent and no height, and an attempt has at most one retie.
- **Attempts.** The kites are always where the attempt's moves have put them, the count is the
  number of its swings, and a playback's stages are those same moves. A refused move changes
  nothing. A target is met just when the notes sounding are its notes.
- **Hints.** From anywhere in an attempt, the way that's found is allowed and reaches the target,
  and no other has fewer swings. If no way is found, there isn't one.
- **Par.** A wild puzzle's or a challenge's par can be met and can't be beaten. A challenge starts
  as its free flight did, and any new chord that can be reached there makes one.
- **Stars.** They go by par as the rules say. Each of the sixteen puzzles gets a result only from an
  attempt that solves it from its own start, and has no stars until then. A new result never
  replaces a better one, or changes another puzzle's. Saved results aren't checked again.
- **The ladder.** In play, its top is above every kite, every note of the target, and anywhere that
  the next swing could put a kite.
- **Keys.** The key is within six semitones of the puzzle's own, and moves every note equally. A
  step is one semitone, is refused just at the ends, and is undone by a step the other way.
- **Screen readers.** The missing and extra notes are exactly right, and there's at least one until
  the target is met. A kite warns of grounding just when its swing would be refused, and names a
  kite that would come down. Otherwise it gives the heights where it and each kite beyond it would
  land, and no other kite would move.
- **Drafts.** A draft stays within the workshop's limits. A move changes one height and stops at the
  ladder's ends. Add and Remove tie the knots that the rules say, and change no other knot, no other
  height and no line. A rung changes only its own line, and is refused just when that's the eighth.
- **Verdicts.** The verdict is the first that applies, is true, and never comes from a search of
  another sky. It's "with the retie" just when swings alone can't do it in so few. Ideas has just
  the named chords on the ladder that would have a par, once each and with that par.
- **The workshop's links.** Their numbers read back as the same kites, knots and target, and give
  the verdict's par, or none if it has none.

## What's only tested

The proofs cover the rules alone, so everything else is only tested. That includes these things:

- The page gives each rule the sky that's showing, and draws, sounds and words its answer rightly,
  all in one key. Notes and chords get the right names and frequencies.
- Undo, Redo and a reload bring back the right attempt or draft, anything is saved, and Edit asks.
- A change of key leaves the attempt, its par and its stars alone.
- Addresses are written and read rightly, bad ones are refused, and old links open what they did.
- The sixteen puzzles' pars, which are written by hand, are right, and Ideas is in order.
- Where a swing would ground several kites, the refusal names the one that the kite warned of.
- Each search finishes, and soon.
- Taps, drags, layouts and themes work as the rules say.

After every event in a page test, an attempt has to have begun at the open puzzle's start, and a
free flight or the workshop has to be in its own key.

A few things were only checked by hand. Every seed gave a puzzle. On a desktop, a verdict for seven
kites took under a tenth of a second, and a drag of seven lost no frame. That drag ran at half the
rate on a CPU slowed four times.

### What nobody has tried

- It has run in no browser but Chromium, and on no real phone. Fingers and forced colors are only
  emulated, and fonts vary by device.
- No real screen reader has been used, and no blind player has tried it. So nobody has heard how one
  pronounces ♯ and ♭, or whether it keeps the single-letter keys for itself.
- Nobody has listened to it, and no test has a real sound device.

## Where things are

### The program

It's in site/src, where a file's own tests and style sheet have its name. site/layouts.css lists
every layout, where each begins and what has to change with it.

| Part | Files |
|-|-|
| The rules of play | ties (the string), rig (the kites and moves), flight (an attempt), harmony, transposition (the key), puzzle, scores, mode (a retie's two picks), pull (which drags swing), reach (how high kites can get) |
| Puzzles | day (the sixteen), wind (those from a seed), solver (par and hints, with its lemmas in proofs/) |
| The workshop's rules | draft, survey (every chord in reach), verdict, home_made (its links) |
| State | outing (the address and saves), game, workshop, scene (which of those two has the sky), picture |
| Input | press (a tap or a drag), hands (in play), tugging (in the workshop), keys |
| Sound | sound (what's heard), flutes (the synthesizer) |
| Screen readers | narrator (the words), standing, forecast (what a swing would do), announcer (when news is said) |
| Geometry | stage, layouts (the room between the bars), motion, fold (a branch in mid-drag), slack |
| Views | app, top_bar, dock, key_tools, advice, sky, ladder, rungs, kite, paper, preview, scenery, egrets, chooser, ideas, help, controls |

It uses Stet's look, icons, dialog, toasts, tooltips, shortcuts and extra/undo. It leaves out tabs,
since all the puzzles fit in one dialog, and the shortcuts' palette, since there are only ten. Ideas
isn't an extra/data_table, since each entry is one button in a fixed order, with nothing to sort or
filter. The rungs don't use list_keys, since Up and Down belong to the kites, so Tab goes through
them.

### The page tests

These are .tests files in site/src. Their helpers are in reading, acting and hearing. The slow model
is in model, and shares no code with the rules, so keep it that way. The rules' own tests also use
it to work out par a second way.

| File | What it covers |
|-|-|
| playing | Random games on the sixteen puzzles, compared with the model after every step |
| tinkering | Random edits in the workshop, compared with the model, and then the link that they make |
| agreeing | Random games in which a screen reader's words are compared with the picture |
| app | Swings, stars, Undo, motion and playback |
| retying, hints, keyboard | The spare retie, following the hints to par, and the shortcuts |
| dragging | Previews, and chosen and random drags by mouse and finger |
| listening | What the speaker is asked to play |
| transposing | Changing key |
| unsighted, announcing | What a screen reader is told in play, and in the workshop |
| progress, resuming | Going on and saving stars, and coming back to an unfinished attempt |
| endless | Wild puzzles, free flights and challenges |
| links | The sixteen puzzles, 500 wild ones and 2,000 free skies, compared with what they first were |
| editing, ideas, keeping | The workshop's edits, its Ideas, and saving its draft |
| sending, home_made | Play, Copy link and Edit, and which of the workshop's links open |
| replacing | Edit's question, while other tabs save random drafts |
| switching | Going between a puzzle and the workshop |
| ladder | Labels that mustn't cover each other, in random challenges, keys and windows |
| browser | Fitting six sizes of window, the real speaker, and random clicks |

### The scripts

These are in site/test, and run the built page in Chromium. They drive it with player.py and
chromium.py. layout.py and faults.js find what's cut off, and recorder.js captures the sound.

| Script | What it covers |
|-|-|
| handle.py | Each mouse button on nine paths, lost releases, which kite gets a tap, which keys start the sound, links that can't be copied, and a verdict's speed |
| listen.py | The real synthesizer from C♯3 to B6, where each note has to be audible and within a tenth of a semitone, with no stray note or clipping, and also Mute, ringing and shared notes |
| overhear.py | The accessibility tree, the focus, and that each change is announced just once |
| see.py | The pixels of stars, and a contrast of 3 to 1 on buttons, in every theme and at every hour. Unless colors are forced, an unavailable button may fade |
| enlarge.py | Larger text in random windows, with the longest names and messages |
| fit.py | Short phones on their sides, and which swipes scroll |
| arrange.py | The pixels at which the main layouts begin |
