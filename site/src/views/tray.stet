// The panel for placing prints: the six soles, and the tools.
import icons { Icon }
import ../draw/mud
import ../rules/visitors { Visitor }
import ../state/hand
import ./portrait { Portrait }

pub view Tray() {
  <section class="panel">
    <header>
      <h2>"Who stood where?"</h2><span class="tally">"{hand.draft.placed().size} of 6 placed"</span>
    </header>
    <div class="soles" role="group" aria-label="Visitors">
      for visitor in Visitor.all { <Sole visitor={visitor}/> }
    </div>
    <div class="tools">
      <button on.click={hand.turn()}><Icon name={icons.rotate_cw}/>"Turn"</button>
      <button disabled={hand.draft.print_of(hand.chosen) is none} on.click={hand.lift()}>
        <Icon name={icons.arrow_up_from_line}/>"Lift"
      </button>
    </div>
  </section>
}

view Sole(visitor: Visitor) {
  <button
    class="plain guest"
    class.placed={hand.draft.print_of(visitor) is not none}
    aria-label={visitor.title}
    aria-pressed={hand.chosen == visitor}
    style.--mud={mud.color_of(visitor)}
    on.click={hand.choose(visitor)}
  >
    <Portrait visitor={visitor} facing={hand.facing_of(visitor)}/>
    <strong>{visitor.title}</strong>
    <small>{visitor.footwear}</small>
  </button>
}
