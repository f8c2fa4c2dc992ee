import widgets/dialog
import widgets/toasts
import widgets/tooltips
import ./state/commands
import ./state/game
import ./state/replay
import ./state/voice
import ./views/door { Door }
import ./views/doormat { Doormat }
import ./views/guestbook { Guestbook }
import ./views/help { Help }
import ./views/inquiry { Inquiry }
import ./views/presses
import ./views/tray { Tray }
import ./words/complaints

const legend = "A number counts the prints on its square. A color shows who stepped there last. A blank could be anything."

view Page() {
  var shows_help = false

  <div class="porch light" on.keydown={commands.hear(event)} on.mount={presses.watch()}>
    <Door on.help={@shows_help = true}/>
    <main>
      <section class="step">
        <p id="speech" class="speech steady mood-{voice.remark.mood.name}" role="status">
          {voice.remark.text}
        </p>
        <Doormat/>
        <Caption/>
      </section>
      match game.stage {
        :placing => <Tray/>
        :asking(question) => <Inquiry question={question}/>
        :solved => <Guestbook/>
      }
    </main>
    if @shows_help { <Help on.close={@shows_help = false}/> }
    <dialog.ConfirmDialog/>
    <toasts.ToastList/>
    <tooltips.Tooltips/>
  </div>
}

view Caption() {
  if game.stage is :solved {
    <p class="readout steady">
      "Point at a square to see who is under the mud, or "
      <button class="link" on.click={replay.play()}>"replay the arrivals"</button>"."
    </p>
  } else {
    <p
      class="readout steady roomy"
      data-longest={complaints.longest_description}
      aria-live="polite"
    >
      <span>{voice.readout else legend}</span>
    </p>
  }
}
