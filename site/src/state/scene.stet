// Works out what the mat shows from the rest of the state.
import ../draw/picture { Scene }
import ../rules/mat { Square, square_count }
import ../rules/pencil
import ../rules/story { Clue }
import ../rules/verdicts { Verdict, judge }
import ../rules/visitors { Visitor }
import ./game
import ./gesture
import ./hand
import ./hinting
import ./replay
import ./sheets
import ./voice

// Once the prints are right, a tick on every clue would only be clutter.
live verdicts = if game.stage is :placing {
  judge(sheets.draft, game.puzzle.clues)
} else {
  List.filled(square_count, Verdict.waiting)
}

live dashed = pencil.dashed(sheets.draft, game.puzzle.clues)

live spotlit: List<Visitor> = match game.stage {
  :placing => [hand.chosen]
  :asking(question) => question.choices()
  :solved => if gesture.cursor is some(square) and replay.arrived is none {
    sheets.draft.treaders(square)
  } else {
    []
  }
}

live ringed: List<Square> = match game.stage {
  :asking(question) if game.progress.has_just_missed() => question.chain.map(link => link.square)
  :placing => hinting.hint?.gold_squares() else []
  else => []
}

pub live current = Scene {
  // The finished picture is shown without its clues.
  clues: if game.stage is :solved { [Clue.silent; square_count] } else { game.puzzle.clues },
  verdicts: @verdicts,
  dashed: @dashed,
  prints: sheets.draft.placed().filter(print => replay.arrived?.has(print.visitor) else true),
  marks: List.filled_by(square_count, square => sheets.in_sight.marks_on(square)),
  links: game.progress.links(game.puzzle),
  ringed: @ringed,
  outlined: sheets.draft.placed().filter(print => @spotlit.has(print.visitor)),
  preview: gesture.preview,
  cursor: gesture.cursor,
  mood: voice.remark.mood,
}
