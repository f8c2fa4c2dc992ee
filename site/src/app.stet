import widgets/dialog
import widgets/toasts
import widgets/tooltips
import ./state/commands
import ./state/game
import ./state/voice
import ./views/door { Door }
import ./views/doormat { Doormat }
import ./views/guestbook { Guestbook }
import ./views/help { Help }
import ./views/inquiry { Inquiry }
import ./views/presses
import ./views/readout { Readout }
import ./views/tray { Tray }

view Page() {
  var shows_help = false

  <div class="porch light" on.keydown={commands.hear(event)} on.mount={presses.watch()}>
    <Door on.help={@shows_help = true}/>
    <main>
      <section class="step">
        <p id="speech" class="speech steady mood-{voice.remark.mood.name}" role="status">
          {voice.remark.text}
        </p>
        <Doormat/>
        <Readout/>
      </section>
      match game.stage {
        :placing => <Tray/>
        :asking(question) => <Inquiry question={question}/>
        :solved => <Guestbook/>
      }
    </main>
    if @shows_help { <Help on.close={@shows_help = false}/> }
    <dialog.ConfirmDialog/>
    <toasts.ToastList/>
    <tooltips.Tooltips/>
  </div>
}
