// Chords on a Kite String. README.md says how the files fit together.
import ./day
import ./sky { Sky }

view Page() {
  <main class="field dark">
    <Sky rig={day.puzzles[0].start} target={day.puzzles[0].goal.notes} hour={day.puzzles[0].hour}/>
  </main>
}
