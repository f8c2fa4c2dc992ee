// The rules, with samples that are drawn just as they are on the mat.
import browser
import widgets/dialog
import widgets/shortcuts
import ../draw/badges
import ../draw/marks
import ../draw/pens { Pen }
import ../rules/sheet { Kind }
import ../rules/story { Clue }
import ../state/commands
import ./canvases { keep_painted }

pub view Help(on.close) {
  <dialog.Dialog aria-label="How to play" class="help" on.close={on.close()}>
    <header>
      <h2>"How to play"</h2>
      <button class="primary" on.click={on.close()}>"Got it"</button>
    </header>
    <p>
      "Six visitors each left "
      <b>"one whole print"</b>
      " on the mat. Prints may overlap, and may face any of four ways, "
      "but are never mirrored. Only one arrangement fits the clues."
    </p>
    <Sample clue={:trodden(2)}>"Exactly this many prints cover the square."</Sample>
    <Sample clue={:mud(:goose)}>"This visitor trod here last, perhaps on others."</Sample>
    <Sample clue={:silent}>"The mat isn’t saying. It could be anything."</Sample>
    <p>
      <b>"First, place the prints."</b>
      " A square turns red when your prints contradict it."
    </p>
    <p>
      <b>"Then say who came first."</b>
      " Overlaps are striped until you do. Nobody can be both over and under someone else, "
      "and in a Downpour that will help you place them too."
    </p>
    <PencilHelp/>
    <details>
      <summary>"Keys"</summary>
      <p>"1 to 6 choose a visitor. On the mat, the arrows move and Enter stamps or marks."</p>
      <shortcuts.Sheet commands={commands.for_tools}/>
    </details>
  </dialog.Dialog>
}

view PencilHelp() {
  <h3>"The pencil"</h3>
  <MarkSample kind={:maybe}>"They may have trodden here. It’s only a note."</MarkSample>
  <MarkSample kind={:must}>"You’re sure that they trod here."</MarkSample>
  <MarkSample kind={:cant}>"You’re sure that they didn’t."</MarkSample>
  <p>
    "A visitor has one mark to a square. Start a stroke on their mark of the kind in hand to rub "
    "that kind out. Any other stroke writes over what they had."
  </p>
  <p>
    <b>"Stamping a visitor"</b>
    " clears their marks off the mat, and the pencil then does nothing for them. "
    "Lift the print and their marks come back, unless you’ve used Erase marks since."
  </p>
  <p>
    <b>"Ways to stand."</b>
    " With the pencil in hand, a card counts the prints that cover all of that visitor’s colors and "
    "Musts, none of their Can’ts, and no number that the others’ prints and Musts have already reached."
  </p>
  <p>
    <b>"Fill in"</b>
    " gives the chosen visitor a Must where all their ways go and a Maybe where only some do, and "
    "clears their other Maybes. It costs no star. A Drizzle has neither ways nor Fill in."
  </p>
  <p>
    <b>"A dashed frame"</b>
    " means that the square would be red if your Musts and Can’ts were true. "
    "If no print is wrong, a hint rings a false Must or Can’t first, and Show me rubs it out. "
    "Each costs a star."
  </p>
}

view MarkSample(kind: Kind, children: view()) {
  <div class="sample">
    <canvas
      width="80"
      height="80"
      aria-hidden="true"
      on.mount={await keep_painted(element, pen => draw_mark(pen, kind))}
    ></canvas>
    <span><b>"{kind.title}. "</b>children()</span>
  </div>
}

fn draw_mark(pen: Pen, kind: Kind) {
  pen.translate(20, 20)
  marks.draw(pen, :goose, kind)
}

view Sample(clue: Clue, children: view()) {
  <div class="sample">
    <canvas
      width="144"
      height="144"
      aria-hidden="true"
      on.mount={await keep_painted(element, pen => draw_sample(pen, clue))}
    ></canvas>
    <span>children()</span>
  </div>
}

fn draw_sample(pen: Pen, clue: Clue) {
  pen.translate(36, 36)
  badges.draw(pen, clue, :waiting)
}
