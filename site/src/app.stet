// Chords on a Kite String. README.md says how the files fit together.
import widgets/toasts
import ./chooser { Chooser }
import ./dock { Dock }
import ./flutes { Speaker, WebSpeaker }
import ./sky { Sky }
import ./sound
import ./top_bar { TopBar }

with Speaker = WebSpeaker {}

view Page() {
  var is_choosing = false

  <main class="field dark" on.pointerup={sound.wake()} on.keydown={sound.wake()}>
    <TopBar on.choose={@is_choosing = true}/>
    <Sky/>
    <Dock/>
    if @is_choosing { <Chooser on.close={@is_choosing = false}/> }
    <toasts.ToastList/>
  </main>
}
