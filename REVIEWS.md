# Reviews

## 2027-01-09, at 5c6ab7e

**No bug was found.**

### What was tried

All of it was on the built page, in headless Chromium. No real phone, screen reader or loudspeaker
was used.

- **Play.** 116 random games, of about 5,000 steps in all, on the day's, wild and home-made puzzles,
  beside a model that was written for this review. They mixed taps, drags, reties, hints, Undo, Redo,
  Start over, reloads and changes of key, some in the middle of a drag or a playback. The notes,
  knots, count, par, stars, standing and flutes' frequencies all agreed.
- **The workshop.** 300 random steps beside the same model. The kites, knots, verdict, whole list of
  Ideas and copied link all agreed.
- **Saved work.** Two tabs on one draft and on one puzzle, Back to a page that the browser had kept,
  Edit and then Undo, damaged saves, and a free flight of 1,500 swings. Storage that's full or
  blocked brings a warning, and the workshop still gives a verdict offline.
- **Odd input.** Links with huge numbers, loops, bad escapes and extra parts. The arrow keys and Z
  behind each dialog, the key's upper limit, double clicks, and fifteen sizes of window.
- **Sound** above B6, where the tests stop. C7, F♯7 and G7 were there and in tune.

### For the owner to decide

None of these breaks a rule, but each could hurt someone.

1. **Edit can cost you your own draft, with no warning.** Tie a draft, open
   `?kites=6-13-9-16&knots=0-0-2&chord=3-6-10-13`, press Edit, and reload. The draft is gone, and
   Undo is unavailable. If your workshop is open in another tab, its draft is replaced and its Undo
   is cleared at once, so only Undo in the link's tab brings it back. Should Edit ask first, or keep
   the draft that it replaces?
2. **A short phone on its side has its buttons below the screen.** At 667 by 331, puzzle 15's
   Hint and Retie are partly cut off. At 568 by 320, the whole dock is out of sight. A swipe on the
   picture doesn't scroll, though one on the top bar does. At 667 by 375, the shortest window that's
   tested, it all fits. Should shorter ones fit too?
3. **A retie can take a home-made puzzle's kite out of hearing.** The workshop's limit of C7 leaves
   the retie out. Open `?kites=13-30-18-1-18&knots=0-1-0-3&chord=8-13-18-25-30`, swing green, retie
   violet to green, and swing violet. It's on F10, at 22 kHz, and at "Key +6" it makes no sound at
   all. The other kites hum on, and Start over brings it back. The day's puzzles can reach no higher
   than F7 in their own key. Is a kite that can't be heard acceptable?
4. **A double click on Next, or on the workshop's Play, starts a retie** in the puzzle that opens,
   since Retie takes that button's place. The dock says so, but it hides the puzzle's advice, and the
   next tap on a kite picks a branch and doesn't swing it. Should the second click be ignored?
