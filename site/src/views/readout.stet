// The line under the mat.
import ../state/game
import ../state/gesture
import ../state/replay
import ../state/sheets
import ../words/readout

live words = gesture.cursor.map(
  square => readout.of_square(square, game.puzzle.clues[square], sheets.in_sight)
)

pub view Readout() {
  if game.stage is :solved {
    <p class="readout steady">
      "Point at a square to see who is under the mud, or "
      <button class="link" on.click={replay.play()}>"replay the arrivals"</button>"."
    </p>
  } else {
    <p class="readout steady roomy" data-longest={readout.longest} aria-live="polite">
      <span>{@words else readout.legend}</span>
    </p>
  }
}
