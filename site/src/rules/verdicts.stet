// What each square makes of the player's prints. This goes by the clues alone, and is never shown
// the answer.
import ./knowledge { Knowledge, Trod }
import ./mat { Square, square_count }
import ./objections
import ./order { Link }
import ./progress { Progress }
import ./puzzle { Puzzle }
import ./sheet { Sheet }
import ./story { Clue, Clues, Story }
import ./timetable
import ./visitors { Visitor, visitor_count }

part proofs/verdicts

pub type Verdict = waiting | content | upset

// Gives a verdict for each square.
pub fn judge(sheet: Sheet, clues: Clues) -> List<Verdict> {
  // The mat never talks a player out of prints that are right.
  claim every story: Story {
    if story.explains(clues) and sheet.agrees_with(story) { not result.has(:upset) }
  }

  // If six prints upset no square, they explain the clues in some order.
  claim if sheet.is_full() and not result.has(:upset) { has_explanation(sheet, clues) }

  // Even with fewer, each square is upset whose clue is broken, and so is each that takes part in a
  // paradox. No other is.
  spec shown = order.find_links(clues, sheet.known_from_prints())
  claim result.size == square_count
  claim every square: Square {
    (result[square] == :upset)
      == (objections.is_broken(clues[square], square, sheet.known_from_prints())
        or any link in shown { link.square == square and order.is_in_circle(link, shown) })
  }

  // That takes in a square with too many prints, and one whose mud's owner is placed elsewhere.
  claim every square: Square {
    if is_contradicted(clues[square], square, sheet) { result[square] == :upset }
  }

  known = sheet.known_from_prints()
  verdicts = judge_by(known, clues)
  prove if sheet.is_full() and not verdicts.has(:upset) { has_explanation(sheet, clues) } by {
    spec circling = order.circling(order.find_links(clues, known))
    prove if circling.size > 0 { verdicts[circling[0].square] == :upset }
    is_explained(sheet, clues, known, order.find_links(clues, known))
  }

  prove every square: Square {
    if is_contradicted(clues[square], square, sheet) { verdicts[square] == :upset }
  } by {
    contradiction_breaks(clues[square], square, sheet, known)
  }

  verdicts
}

// Judges any account of who trod where, such as one that takes in the pencil marks.
pub fn judge_by(known: Knowledge, clues: Clues) -> List<Verdict> {
  spec shown = order.find_links(clues, known)
  claim result.size == square_count
  claim every square: Square {
    (result[square] == :upset)
      == (objections.is_broken(clues[square], square, known)
        or any link in shown { link.square == square and order.is_in_circle(link, shown) })
  }

  circling = order.circling(order.find_links(clues, known))
  List.filled_by(square_count, square => {
    if circling.any(link => link.square == square) {
      Verdict.upset
    } else {
      verdict_of(clues[square], square, known)
    }
  })
}

spec fn is_contradicted(clue: Clue, square: Square, sheet: Sheet) -> Bool {
  match clue {
    :trodden(times) => times < Visitor.all.count(
      visitor => sheet.print_of(visitor) is some(print) and print.covers(square)
    )
    :mud(last) => sheet.print_of(last) is some(print) and not print.covers(square)
    :silent => false
  }
}

spec fn has_explanation(sheet: Sheet, clues: Clues) -> Bool {
  any story: Story { story.explains(clues) and sheet.agrees_with(story) }
}

// A player who has placed six prints either gets to the questions, or sees a red square.
pub proof fn is_never_stuck(progress: Progress, puzzle: Puzzle) {
  require progress.sheet.is_full()

  claim judge(progress.sheet, puzzle.clues).has(:upset) == (progress.stage(puzzle) is :placing)

  // A puzzle has one answer, so prints that have any explanation are the true ones.
  prove if has_explanation(progress.sheet, puzzle.clues) {
    every visitor: Visitor {
      progress.sheet.print_of(visitor) == puzzle.truth.print_of(visitor)
    }
  }
}

// No mark changes a red frame or a tick.
pub proof fn ignores_marks(sheet: Sheet, other: Sheet, clues: Clues) {
  require every visitor: Visitor { sheet.print_of(visitor) == other.print_of(visitor) }

  claim judge(sheet, clues) == judge(other, clues)

  prove sheet.placed() == other.placed()
}

fn verdict_of(clue: Clue, square: Square, known: Knowledge) -> Verdict {
  if objections.is_broken(clue, square, known) { return :upset }
  is_met = match clue {
    :trodden(times) => known.fewest_on(square) == times
    :mud(last) => known.trod(last, square) == :yes
    :silent => true
  }

  if is_met { :content } else { :waiting }
}

pub type Objection = broken(Square) | paradox(List<Link>)

// The one objection that the mat puts into words.
pub fn first_objection(known: Knowledge, clues: Clues) -> Objection? {
  // There's one just when a square is upset, and it's only about squares that are.
  spec verdicts = judge_by(known, clues)
  claim match result {
    none => not verdicts.has(:upset)
    some(:broken(square)) => verdicts[square] == :upset and clues[square] != :silent
    some(:paradox(ring)) => ring.size > 0 and every link in ring { verdicts[link.square] == :upset }
  }

  if objections.first_broken(clues, known) is some(square) { return :broken(square) }
  :paradox(try objections.paradox(clues, known))
}
