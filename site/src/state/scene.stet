// Works out what the mat shows from the rest of the state.
import ../draw/picture { Scene }
import ../rules/mat { square_count }
import ../rules/verdicts { judge }
import ./game
import ./hand
import ./voice

live verdicts = judge(hand.draft, game.puzzle.clues)

pub live current = Scene {
  clues: game.puzzle.clues,
  verdicts: @verdicts,
  prints: hand.draft.placed(),
  marks: List.filled_by(square_count, square => hand.draft.marks_on(square)),
  outlined: hand.draft.placed().filter(print => print.visitor == hand.chosen),
  preview: hand.preview,
  cursor: hand.cursor,
  mood: voice.remark.mood,
}
