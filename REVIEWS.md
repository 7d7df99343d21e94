# Reviews

## 2027-01-09, at 5c6ab7e

**No bug was found.**

### What was tried

All of it was on the built page, in headless Chromium. No real phone, screen reader or loudspeaker
was used.

- **Play.** 116 random games, of about 5,000 steps in all, on the day's, wild and home-made puzzles,
  beside a model that was written for this review. They mixed taps, drags, reties, hints, Undo, Redo,
  Start over, reloads and changes of key, some in the middle of a drag or a playback. The notes,
  knots, count, par, stars, standing and flutes' frequencies all agreed.
- **The workshop.** 300 random steps beside the same model. The kites, knots, verdict, whole list of
  Ideas and copied link all agreed.
- **Saved work.** Two tabs on one draft and on one puzzle, Back to a page that the browser had kept,
  Edit and then Undo, damaged saves, and a free flight of 1,500 swings. Storage that's full or
  blocked brings a warning, and the workshop still gives a verdict offline.
- **Odd input.** Links with huge numbers, loops, bad escapes and extra parts. The arrow keys and Z
  behind each dialog, the key's upper limit, double clicks, and fifteen sizes of window.
- **Sound** above B6, where the tests stop. C7, F♯7 and G7 were there and in tune.

### For the owner to decide

None of these breaks a rule, but each could hurt someone.

1. **Edit can cost you your own draft, with no warning.** Tie a draft, open
   `?kites=6-13-9-16&knots=0-0-2&chord=3-6-10-13`, press Edit, and reload. The draft is gone, and
   Undo is unavailable. If your workshop is open in another tab, its draft is replaced and its Undo
   is cleared at once, so only Undo in the link's tab brings it back. Should Edit ask first, or keep
   the draft that it replaces?
2. **A short phone on its side has its buttons below the screen.** At 667 by 331, puzzle 15's
   Hint and Retie are partly cut off. At 568 by 320, the whole dock is out of sight. A swipe on the
   picture doesn't scroll, though one on the top bar does. At 667 by 375, the shortest window that's
   tested, it all fits. Should shorter ones fit too?
3. **A retie can take a home-made puzzle's kite out of hearing.** The workshop's limit of C7 leaves
   the retie out. Open `?kites=13-30-18-1-18&knots=0-1-0-3&chord=8-13-18-25-30`, swing green, retie
   violet to green, and swing violet. It's on F10, at 22 kHz, and at "Key +6" it makes no sound at
   all. The other kites hum on, and Start over brings it back. The day's puzzles can reach no higher
   than F7 in their own key. Is a kite that can't be heard acceptable?
4. **A double click on Next, or on the workshop's Play, starts a retie** in the puzzle that opens,
   since Retie takes that button's place. The dock says so, but it hides the puzzle's advice, and the
   next tap on a kite picks a branch and doesn't swing it. Should the second click be ignored?

## 2027-01-09, a second look, at 21a3e2f

**One bug was found,** and it shows only in high contrast.

### The bug

**With high contrast on, stars that weren't earned look just like those that were.**

- **Input.** Turn on forced colors, which is what a Windows contrast theme does. Here that was
  Chromium's emulation of `forced-colors: active`, and its dark and light themes both show it. With
  nothing saved, open `?puzzle=1`, swing green four times, and swing red. Then open Puzzles.
- **The right answer.** The dock shows one star of three, and puzzles 2 to 16 show none. README.md
  says that a solution more than two swings over par earns one, and that a puzzle has no stars until
  it's solved. It also says that what a screen reader is told agrees with the picture.
- **What it did.** The dock shows three solid stars, all alike, beside "G major in 5 swings. It can
  be done in 1." A screen reader is told "1 of 3 stars". In Puzzles, each of the fifteen unplayed
  puzzles shows three solid stars, under "1 of 48 stars". Only the open puzzle's tile is right, so
  the list doesn't show which of the others are solved. The saved results aren't harmed.

### What was tried

This looked where the first review didn't. All of it was on the built page, in headless Chromium,
with no real phone, contrast theme, screen reader or loudspeaker.

- **A browser's settings.** Forced colors, text of 20, 24 and 32 pixels, and windows as narrow as a
  zoomed phone's.
- **Fingers.** A second finger during a drag, a pinch, a long press, a canceled touch, turning the
  phone during a drag, and a broad finger on every rung at three sizes. Also what "Hear the kites
  hum" and the key buttons cover, in all sixteen puzzles at nine sizes.
- **Keys.** Held keys, Caps Lock, a Russian layout, and keys after the focused button is disabled.
- **Saves from older versions.** Stars, attempts and Mute from c732c8a and b4e83db, and a draft from
  b4e83db, all opened rightly in today's page.
- **Coming and going.** Back and Forward, and a link with a fragment or a tracking tag. The sound
  stops in a hidden tab, and comes back after that or after the browser suspends it.
- **A slow machine.** With the CPU slowed six times, each of 152 wild puzzles opened in under 0.3
  seconds, and a hint for seven kites took under one.

### For the owner to decide

These are numbered on from the first review's.

5. **Larger text pushes buttons off the side, where no scrolling reaches them.** With the browser's
   font size at 32 pixels, in a window of 1280 by 800, Help and the workshop's Play are wholly out
   of sight, and Copy link mostly. At 24 pixels on a 390 by 800 phone, two thirds of Retie is cut
   off, and the workshop's labels run into each other. Should the bars make room for larger text?
6. **A drag swings a kite before it has crossed its parent.** In puzzle 1, drag red three quarters
   of the way up to white, and let go. It swings. README.md says that only a tap or a drag across
   may, and Help suggests starting a drag to see where kites would land, which is how a phone
   previews a swing. It looks deliberate, and Undo takes it back. Should the drag or the words change?
7. **Puzzles has no way back to an unfinished free flight.** Make some swings in one, look at puzzle
   2, and pick Free flight. It's a new sky. The old one is still saved, but only its address or the
   browser's Back button leads to it. Should Free flight resume the last one?
8. **Some things are hard to see.** At 844 by 390, "Hear the kites hum" hides most of puzzle 13's
   red kite and puzzle 15's orange one, until the first tap. In a light contrast theme, at 1100 by
   700, puzzle 16's Puzzles, Mute and Help are black icons on the night sky. Are these acceptable?
9. **Two quirks of the keyboard.** Holding M or R turns Mute or Retie on and off with each repeat.
   On a Russian layout, the key in Y's place doesn't redo. Is either worth changing?
