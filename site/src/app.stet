// Chords on a Kite String. README.md says how the files fit together.
import widgets/dialog
import widgets/toasts
import widgets/tooltips
import ./chooser { Chooser }
import ./dock { Dock, WorkshopDock }
import ./flutes { Speaker, WebSpeaker }
import ./help { Help }
import ./ideas { Ideas }
import ./keys
import ./narrator { Narrator, WorkshopNarrator }
import ./scene
import ./sky { Sky }
import ./sound
import ./top_bar { TopBar }

with Speaker = WebSpeaker {}

type Dialog = chooser | help | ideas

view Page() {
  var open: Dialog? = none

  // Back can leave the workshop while Ideas is open.
  task close_ideas {
    run while @open == :ideas and not scene.is_workshop

    @open = none
  }

  <main class="field dark" on.pointerup={sound.wake()} on.keydown={keys.press(event)}>
    <TopBar on.choose={@open = :chooser} on.help={@open = :help}/>
    if scene.is_workshop { <WorkshopNarrator/> } else { <Narrator/> }
    <Sky/>
    if scene.is_workshop { <WorkshopDock on.ideas={@open = :ideas}/> } else { <Dock/> }
    if @open == :chooser { <Chooser on.close={@open = none}/> }
    if @open == :help { <Help on.close={@open = none}/> }
    if @open == :ideas { <Ideas on.close={@open = none}/> }
    <dialog.ConfirmDialog/>
    <toasts.ToastList/>
    <tooltips.Tooltips/>
  </main>
}
