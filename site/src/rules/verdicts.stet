// What each square makes of the player's prints. This goes by the clues alone, and is never shown
// the answer.
import ./knowledge { Knowledge }
import ./mat { Square, square_count }
import ./objections
import ./sheet { Sheet }
import ./story { Clue, Clues, Story }

pub type Verdict = waiting | content | upset

// Gives a verdict for each square.
pub fn judge(sheet: Sheet, clues: Clues) -> List<Verdict> {
  // The mat never talks a player out of prints that are right.
  claim every story: Story {
    if story.explains(clues) and sheet.agrees_with(story) { not result.has(:upset) }
  }

  known = sheet.known()
  ring = objections.paradox(clues, known) else []
  List.filled_by(square_count, square => {
    if ring.any(link => link.square == square) {
      Verdict.upset
    } else {
      verdict_of(clues[square], square, known)
    }
  })
}

fn verdict_of(clue: Clue, square: Square, known: Knowledge) -> Verdict {
  if objections.is_broken(clue, square, known) { return :upset }
  is_met = match clue {
    :trodden(times) => known.fewest_on(square) == times
    :mud(last) => known.trod(last, square) == :yes
    :silent => true
  }

  if is_met { :content } else { :waiting }
}
