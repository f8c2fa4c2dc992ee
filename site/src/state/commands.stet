// The moves that a player makes while placing prints, apart from gestures, and which tool allows
// each. Every key and button that makes one goes through `run`.
import widgets/shortcuts { Command }
import ../rules/pencil
import ../rules/sheet { Kind }
import ../rules/visitors { Visitor }
import ./game
import ./gesture
import ./hand { Tool }
import ./hinting
import ./panel
import ./sheets
import ./voice

pub type Move =
  | choose(Visitor)
  | pick_up(Tool)
  | switch_tool
  | turn
  | lift
  | choose_kind(Kind)
  | next_kind
  | fill_in
  | erase_marks
  | undo
  | redo
  | hint

// A move that isn't allowed does nothing at all, so a gesture goes on through it.
fn is_allowed(move: Move) -> Bool {
  match move {
    :turn | :lift => hand.tool == :stamp
    :choose_kind(_) | :next_kind | :erase_marks => hand.tool == :pencil
    :fill_in => hand.tool == :pencil and panel.can_fill_in
    :choose(_) | :pick_up(_) | :switch_tool | :undo | :redo | :hint => true
  }
}

pub fn run(move: Move) {
  if not is_allowed(move) { return }

  // A print can be turned while it's carried. Any other move calls the gesture off.
  if move is :turn and gesture.is_carrying() { return gesture.turn_carried_print() }
  gesture.cancel()
  match move {
    :choose(visitor) => hand.choose(visitor)
    :pick_up(tool) => hand.pick_up(tool)
    :switch_tool => hand.pick_up(if hand.tool == :stamp { :pencil } else { :stamp })
    :turn => turn()
    :lift => lift()
    :choose_kind(kind) => hand.choose_kind(kind)
    :next_kind => hand.choose_kind(Kind.all[(Int(hand.kind) + 1) % Kind.all.size])
    :fill_in => sheets.change(sheet => pencil.fill_in(edit sheet, hand.chosen, game.puzzle.clues))
    :erase_marks => sheets.change(sheet => sheet.erase_marks())
    :undo => game.step_back()
    :redo => game.step_forward()
    :hint => {
      hinting.ask()
      voice.bring_into_view()
    }
  }
}

fn turn() {
  if sheets.saved.print_of(hand.chosen) is some(print) {
    turned = print.turned_about(print.pivot)
    sheets.change(sheet => sheet.place(turned))
  } else {
    hand.face(sheets.facing_of(hand.chosen).turned())
  }
}

fn lift() {
  hand.face(sheets.facing_of(hand.chosen))
  sheets.change(sheet => sheet.lift(hand.chosen))
}

// How to play lists these keys.
pub const for_tools: List<Command<Move>> = [
  Command { id: :turn, label: "Turn the chosen sole", keys: "r" },
  Command { id: :lift, label: "Lift it off the mat", keys: "x" },
  Command { id: :switch_tool, label: "Switch between stamp and pencil", keys: "p" },
  Command { id: :next_kind, label: "Pencil the next kind of mark", keys: "m" },
  Command { id: :fill_in, label: "Fill in the chosen visitor’s ways", keys: "f" },
  Command { id: :undo, label: "Undo", keys: "mod+z" },
  Command { id: :redo, label: "Redo", keys: "mod+shift+z" },
]

const for_visitors = Visitor.all.map(visitor => Command {
  id: Move.choose(visitor),
  label: visitor.title,
  keys: "{Int(visitor) + 1}",
})

var listener = shortcuts.Listener()

pub fn hear(event: KeyEvent) {
  if event.key == "Escape" { gesture.cancel() }
  if game.stage is :placing and @listener.press(event, for_tools + for_visitors) is some(move) {
    run(move)
  }
}
