// Works out what the mat shows from the rest of the state.
import ../draw/picture { Scene }
import ../rules/verdicts { judge }
import ./game

live verdicts = judge(game.progress.sheet, game.puzzle.clues)

pub live current = Scene { clues: game.puzzle.clues, verdicts: @verdicts, mood: :haughty }
