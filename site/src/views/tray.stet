// The panel for placing prints: the six soles, and the tools.
import icons { Icon }
import ../draw/mud
import ../rules/sheet { Kind }
import ../rules/visitors { Visitor }
import ../state/commands
import ../state/game
import ../state/hand
import ../state/hinting
import ../state/panel
import ../state/sheets
import ../words/instructions
import ./portrait { Portrait }
import ./presses

pub view Tray() {
  <section class="panel steady-rows" tabindex="-1">
    <header>
      <h2>"Who stood where?"</h2>
      <span class="tally">"{sheets.draft.placed().size} of 6 placed"</span>
    </header>
    <div class="soles" role="group" aria-label="Visitors">
      for visitor in Visitor.all { <Sole visitor={visitor}/> }
    </div>
    <div class="toolbox">
      <Tools/>
      if hand.tool == :pencil { <PencilTools/> }
    </div>
    <Instructions/>
    <div class="tools">
      <button disabled={not game.can_undo} on.click={commands.run(:undo)}>
        <Icon name={icons.undo_2}/>"Undo"
      </button>
      <button disabled={not game.can_redo} on.click={commands.run(:redo)}>
        <Icon name={icons.redo_2}/>"Redo"
      </button>
      // The key makes these two buttons, so that a double click on Hint doesn't give the print
      // away.
      <button key={hinting.hint is none} data-tip="Costs you a star" on.click={commands.run(:hint)}>
        <Icon name={icons.lightbulb}/>
        if hinting.hint is none { "Hint" } else { "Show me" }
      </button>
    </div>
  </section>
}

view Instructions() {
  live words = match hand.tool {
    :stamp => instructions.for_stamp(hand.chosen, panel.is_chosen_placed)
    :pencil => instructions.for_pencil(hand.chosen, panel.is_chosen_placed, hand.kind)
  }

  <p class="instructions roomy" data-longest={instructions.longest_for_stamp}>
    <span>{@words}</span>
  </p>
}

view Tools() {
  <div class="tools">
    <div class="segmented" role="group" aria-label="Tool">
      <button aria-pressed={hand.tool == :stamp} on.click={commands.run(:pick_up(:stamp))}>
        <Icon name={icons.footprints}/>"Stamp"
      </button>
      <button aria-pressed={hand.tool == :pencil} on.click={commands.run(:pick_up(:pencil))}>
        <Icon name={icons.pencil}/>"Pencil"
      </button>
    </div>
    if hand.tool == :stamp {
      <button on.click={commands.run(:turn)}><Icon name={icons.rotate_cw}/>"Turn"</button>
      <button disabled={not panel.is_chosen_placed} on.click={commands.run(:lift)}>
        <Icon name={icons.arrow_up_from_line}/>"Lift"
      </button>
    } else {
      <button disabled={not sheets.in_sight.has_marks()} on.click={commands.run(:erase_marks)}>
        <Icon name={icons.eraser}/>"Erase marks"
      </button>
    }
  </div>
}

view PencilTools() {
  <div class="tools">
    <div class="segmented kinds" role="group" aria-label="Kind of mark">
      for kind in Kind.all {
        <button aria-pressed={hand.kind == kind} on.click={commands.run(:choose_kind(kind))}>
          // These are the shapes that the marks have on the mat.
          match kind {
            :maybe => <Icon name={icons.circle}/>
            :must => <Icon name={icons.square}/>
            :cant => <Icon name={icons.x}/>
          }
          {kind.title}
        </button>
      }
    </div>
    if panel.shows_ways {
      <button disabled={not panel.can_fill_in} on.click={commands.run(:fill_in)}>
        <Icon name={icons.pencil_line}/>"Fill in"
      </button>
    }
  </div>
}

view Sole(visitor: Visitor) {
  live is_placed = sheets.is_placed(visitor)
  live way_count = panel.way_count(visitor)

  <button
    id="card-{visitor.name}"
    class="plain guest steady"
    class.placed={@is_placed}
    aria-label={visitor.title}
    aria-description={@way_count.map(count => in_words(count))}
    aria-pressed={hand.chosen == visitor}
    style.--mud={mud.color_of(visitor)}
    on.click={presses.tap_card(visitor)}
    on.pointerdown={presses.press_card(visitor, event)}
    on.pointerup={presses.release_card(event)}
    on.touchmove={if presses.is_card_lifted() { event.prevent_default() }}
  >
    <Portrait visitor={visitor} facing={sheets.facing_of(visitor)}/>
    <strong>{visitor.title}</strong>
    // The count takes the footwear's line, so that Pencil doesn't move out from under the mouse.
    if @way_count is some(count) {
      <small class="ways" class.stuck={count == 0}>{in_words(count)}</small>
    } else {
      <small>{visitor.footwear}</small>
    }
    if @is_placed { <span class="whereabouts">"on the mat"</span> }
  </button>
}

fn in_words(way_count: Int) -> Text {
  if way_count == 0 { "no way" } else { way_count.with_noun("way", "ways") }
}
