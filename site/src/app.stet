import widgets/dialog
import widgets/tooltips
import ./state/commands
import ./state/game
import ./state/voice
import ./views/door { Door }
import ./views/doormat { Doormat }
import ./views/guestbook { Guestbook }
import ./views/inquiry { Inquiry }
import ./views/tray { Tray }

view Page() {
  <div class="porch light" on.keydown={commands.hear(event)}>
    <Door/>
    <main>
      <section class="step">
        <p class="speech mood-{voice.remark.mood.name}" role="status">{voice.remark.text}</p>
        <Doormat/>
        <p class="readout" aria-live="polite">
          {
            voice.readout
              else "A number counts the prints on its square. A color shows who stepped there last."
          }
        </p>
      </section>
      match game.stage {
        :placing => <Tray/>
        :asking(question) => <Inquiry question={question}/>
        :solved => <Guestbook/>
      }
    </main>
    <dialog.ConfirmDialog/>
    <tooltips.Tooltips/>
  </div>
}
