// The rules, with samples that are drawn just as they are on the mat.
import browser
import widgets/dialog
import widgets/shortcuts
import ../draw/badges
import ../draw/pens
import ../rules/story { Clue }
import ../state/commands

pub view Help(on.close) {
  <dialog.Dialog aria-label="How to play" class="help" on.close={on.close()}>
    <header>
      <h2>"How to play"</h2>
      <button class="primary" on.click={on.close()}>"Got it"</button>
    </header>
    <p>
      "Six visitors each left "
      <b>"one whole print"</b>
      " on the mat. Prints may overlap, and may face any of four ways, "
      "but are never mirrored. Only one arrangement fits the clues."
    </p>
    <Sample clue={:trodden(2)}>"Exactly this many prints cover the square."</Sample>
    <Sample clue={:mud(:goose)}>"This visitor trod here last, perhaps on others."</Sample>
    <Sample clue={:silent}>"The mat isn’t saying. It could be anything."</Sample>
    <p>
      <b>"First, place the prints."</b>
      " Use the pencil to note who might be where. A square turns red when your prints contradict it."
    </p>
    <p>
      <b>"Then say who came first."</b>
      " Overlaps are striped until you do. Nobody can be both over and under someone else, "
      "and in a Downpour that will help you place them too."
    </p>
    <details>
      <summary>"Keys"</summary>
      <p>"1 to 6 choose a visitor. On the mat, the arrows move and Enter stamps or marks."</p>
      <shortcuts.Sheet commands={commands.for_tools}/>
    </details>
  </dialog.Dialog>
}

view Sample(clue: Clue, children: view()) {
  <div class="sample">
    <canvas
      width="144"
      height="144"
      aria-hidden="true"
      on.mount={draw_sample(element, clue)}
    ></canvas>
    <span>children()</span>
  </div>
}

fn draw_sample(canvas: HTMLCanvasElement, clue: Clue) {
  pen = pens.pen_of(canvas) else return
  pen.translate(36, 36)
  badges.draw(pen, clue, :waiting)
}
