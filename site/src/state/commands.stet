// Everything that a key can do.
import widgets/shortcuts { Command }
import ../rules/visitors { Visitor }
import ./game
import ./hand
import ./hinting
import ./voice

pub type Move =
  | choose(Visitor)
  | turn
  | lift
  | switch_tool
  | next_kind
  | fill_in
  | undo
  | redo
  | hint

pub const for_tools: List<Command<Move>> = [
  Command { id: :turn, label: "Turn the chosen sole", keys: "r" },
  Command { id: :lift, label: "Lift it off the mat", keys: "x" },
  Command { id: :switch_tool, label: "Switch between stamp and pencil", keys: "p" },
  Command { id: :next_kind, label: "Pencil the next kind of mark", keys: "m" },
  Command { id: :fill_in, label: "Fill in the chosen visitor’s ways", keys: "f" },
  Command { id: :undo, label: "Undo", keys: "mod+z" },
  Command { id: :redo, label: "Redo", keys: "mod+shift+z" },
]

const for_visitors = Visitor.all.map(visitor => Command {
  id: Move.choose(visitor),
  label: visitor.title,
  keys: "{Int(visitor) + 1}",
})

var listener = shortcuts.Listener()

pub fn hear(event: KeyEvent) {
  if event.key == "Escape" { hand.cancel() }
  if game.stage is :placing and @listener.press(event, for_tools + for_visitors) is some(move) {
    run(move)
  }
}

pub fn run(move: Move) {
  // A print can be turned while it's carried, and a stroke of the pencil goes on through a turn or
  // a lift. So one tool's moves leave the other's gesture alone, and anything else calls it off.
  if move is not :turn | :lift | :next_kind | :fill_in { hand.cancel() }
  match move {
    :choose(visitor) => hand.choose(visitor)
    :turn => hand.turn()
    :lift => hand.lift()
    :switch_tool => hand.pick_up(if hand.tool == :stamp { :pencil } else { :stamp })
    :next_kind => hand.next_kind()
    :fill_in => hand.fill_in()
    :hint => {
      hinting.ask()
      voice.bring_into_view()
    }
    :undo => game.step_back()
    :redo => game.step_forward()
  }
}
