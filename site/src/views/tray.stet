// The panel for placing prints: the six soles, and the tools.
import icons { Icon }
import ../draw/mud
import ../rules/visitors { Visitor }
import ../state/hand
import ./portrait { Portrait }

pub view Tray() {
  <section class="panel">
    <header><h2>"Who stood where?"</h2></header>
    <div class="soles" role="group" aria-label="Visitors">
      for visitor in Visitor.all { <Sole visitor={visitor}/> }
    </div>
    <div class="tools">
      <button on.click={hand.turn()}><Icon name={icons.rotate_cw}/>"Turn"</button>
    </div>
  </section>
}

view Sole(visitor: Visitor) {
  <button
    class="plain guest"
    aria-label={visitor.title}
    aria-pressed={hand.chosen == visitor}
    style.--mud={mud.color_of(visitor)}
    on.click={hand.choose(visitor)}
  >
    <Portrait visitor={visitor} facing={hand.facing_of(visitor)}/>
    <strong>{visitor.title}</strong>
    <small>{visitor.footwear}</small>
  </button>
}
