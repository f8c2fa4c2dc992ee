// The panel that asks who came first.
import ../draw/mud
import ../rules/mat
import ../rules/puzzle { Question }
import ../rules/visitors { Visitor }
import ../state/game
import ./portrait { Portrait }

pub view Inquiry(question: Question) {
  <section class="panel" tabindex="-1">
    <header>
      <h2>"Who came first?"</h2>
      <span class="tally">
        "Question {game.progress.answered + 1} of {game.puzzle.questions().size}"
      </span>
    </header>
    <div class="choices">
      for visitor in question.choices() {
        <Choice
          visitor={visitor}
          is_ruled_out={game.progress.has_just_missed() and visitor == question.later}
        />
      }
    </div>
    <p class="muted">
      "You’re only asked about visitors whose overlaps settle it. A square’s color belongs to whoever trod there last."
    </p>
    <ul class="findings" aria-label="Settled so far">
      for i, answer in game.progress.answers(game.puzzle) key i {
        <li>
          <span><Name visitor={answer.earlier}/>" before "<Name visitor={answer.later}/></span>
          <small class="muted">
            {answer.chain.map(link => mat.name_of(link.square)).join(" + ")}
          </small>
        </li>
      }
    </ul>
  </section>
}

view Choice(visitor: Visitor, is_ruled_out: Bool) {
  // The second half of a double click would answer the next question unseen.
  fn pick(event: PointerEvent) {
    if event.click_count != 2 { game.answer(visitor) }
  }

  <button
    class="plain guest"
    disabled={is_ruled_out}
    style.--mud={mud.color_of(visitor)}
    on.click={pick(event)}
  >
    <Portrait visitor={visitor} facing={game.puzzle.truth.print_of(visitor).facing}/>
    <strong>{visitor.title}</strong>
  </button>
}

view Name(visitor: Visitor) {
  <b style.--mud={mud.color_of(visitor)}>{visitor.title}</b>
}
