// Chords on a Kite String. README.md says how the files fit together.
import ./bars { Dock, TopBar }
import ./flutes { Speaker, WebSpeaker }
import ./sky { Sky }
import ./sound

with Speaker = WebSpeaker {}

view Page() {
  <main class="field dark" on.pointerup={sound.wake()} on.keydown={sound.wake()}>
    <TopBar/>
    <Sky/>
    <Dock/>
  </main>
}
