// The panel that asks who came first.
import ../draw/mud
import ../rules/mat
import ../rules/puzzle { Question }
import ../rules/visitors { Visitor }
import ../state/game
import ../state/replay
import ../state/voice
import ./portrait { Portrait }

fn answer(first: Visitor) {
  game.answer(first)
  if game.progress.has_just_missed() { voice.bring_into_view() }
  if game.stage is :solved { replay.play() }
}

pub view Inquiry(question: Question) {
  <section class="panel steady-rows" tabindex="-1">
    <header>
      <h2>"Who came first?"</h2>
      <span class="tally">
        "Question {game.progress.answered + 1} of {game.puzzle.questions().size}"
      </span>
    </header>
    // Each question has new buttons, so that a double click can't answer the next one unseen.
    <div class="choices" key={game.progress.answered}>
      for visitor in question.choices() {
        <Choice
          visitor={visitor}
          is_ruled_out={game.progress.has_just_missed() and visitor == question.later}
        />
      }
    </div>
    <p class="muted">
      "You’re only asked about visitors whose overlaps settle it. A square’s color belongs to whoever trod there last."
    </p>
    <ul class="findings" aria-label="Settled so far">
      for i, settled in game.progress.answers(game.puzzle) key i {
        <li>
          <span><Name visitor={settled.earlier}/>" before "<Name visitor={settled.later}/></span>
          <small class="muted">
            {settled.chain.map(link => mat.name_of(link.square)).join(" + ")}
          </small>
        </li>
      }
    </ul>
  </section>
}

view Choice(visitor: Visitor, is_ruled_out: Bool) {
  <button
    class="plain guest steady"
    disabled={is_ruled_out}
    style.--mud={mud.color_of(visitor)}
    on.click={answer(visitor)}
  >
    <Portrait visitor={visitor} facing={game.puzzle.truth.print_of(visitor).facing}/>
    <strong>{visitor.title}</strong>
  </button>
}

view Name(visitor: Visitor) {
  <b style.--mud={mud.color_of(visitor)}>{visitor.title}</b>
}
