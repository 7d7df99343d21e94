// Chords on a Kite String. README.md says how the files fit together.
import ./bars { Dock, TopBar }
import ./sky { Sky }

view Page() {
  <main class="field dark">
    <TopBar/>
    <Sky/>
    <Dock/>
  </main>
}
