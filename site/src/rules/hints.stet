// Finds the next thing that a player could work out.
import ./knowledge { Knowledge }
import ./mat { Square, square_count }
import ./pencil
import ./prints { Print, all_prints }
import ./puzzle { Puzzle }
import ./sheet { Mark, Sheet }
import ./solver { Options, Wits }
import ./story { Clues, Story }
import ./visitors { Visitor }

// With these wits, the clues on these squares leave the visitor only one place to stand. `others`
// is what has to be known of everyone else first, from their prints or by penciling.
pub data Lead { visitor: Visitor, squares: List<Square>, wits: Wits, others: Knowledge }

// Whether the story would do for a player who reads no clues but those on the lead's squares.
spec fn Lead.admits(self, story: Story, clues: Clues) -> Bool {
  @others.is_true_of(story) and every square in @squares { story.bears_out(clues[square], square) }
}

spec fn Lead.is_enough(self, clues: Clues) -> Bool {
  every story: Story {
    every rival: Story {
      if @admits(story, clues) and @admits(rival, clues) {
        story.print_of(@visitor) == rival.print_of(@visitor)
      }
    }
  }
}

pub type Hint = misplaced(Print) | false_mark(Mark) | lead(Lead)

pub fn Hint.visitor(self) -> Visitor {
  match self {
    :misplaced(print) => print.visitor
    :false_mark(mark) => mark.visitor
    :lead(lead) => lead.visitor
  }
}

pub fn Hint.gold_squares(self) -> List<Square> {
  match self {
    :misplaced(_) => []
    :false_mark(mark) => [mark.square]
    :lead(lead) => lead.squares
  }
}

// Whether this is a Must or a Can't that counts, and that the story doesn't bear out.
spec fn is_false(mark: Mark, sheet: Sheet, story: Story) -> Bool {
  sheet.has_mark(mark) and sheet.print_of(mark.visitor) is none and match mark.kind {
    :maybe => false
    :must => not story.trod_on(mark.visitor, mark.square)
    :cant => story.trod_on(mark.visitor, mark.square)
  }
}

// Squares are numbered by row and then column, and visitors by their cards.
spec fn is_first_false(mark: Mark, sheet: Sheet, story: Story) -> Bool {
  is_false(mark, sheet, story) and every other: Mark {
    if is_false(other, sheet, story) {
      mark.square < other.square
        or (mark.square == other.square and Int(mark.visitor) <= Int(other.visitor))
    }
  }
}

// Returns none if all six prints are right.
pub fn find(sheet: Sheet, puzzle: Puzzle) -> Hint? {
  claim (result is some(:misplaced(_))) == not sheet.agrees_with(puzzle.truth)
  claim if result is some(:misplaced(print)) {
    sheet.print_of(print.visitor) == print and print != puzzle.truth.print_of(print.visitor)
  }

  // If no print is wrong, a false mark comes before anything else.
  claim (result is some(:false_mark(_)))
    == (sheet.agrees_with(puzzle.truth) and any mark: Mark { is_false(mark, sheet, puzzle.truth) })
  claim if result is some(:false_mark(mark)) { is_first_false(mark, sheet, puzzle.truth) }

  // So a player is never led on while the sheet has anything false on it.
  claim if result is some(:lead(_)) { pencil.is_true(sheet, puzzle.truth) }

  // A lead of any kind leaves a visitor who isn't placed yet their true print, and no other.
  claim if result is some(:lead(lead)) {
    sheet.print_of(lead.visitor) is none
      and lead.admits(puzzle.truth, puzzle.clues)
      and lead.is_enough(puzzle.clues)
  }

  wrong = sheet.placed().first_where(print => print != puzzle.truth.print_of(print.visitor))
  if wrong is some(print) { return :misplaced(print) }
  if find_false_mark(sheet, puzzle.truth) is some(mark) { return :false_mark(mark) }
  for wits in Wits.all {
    if find_lead(sheet, puzzle.clues, wits) is some(lead) { return :lead(lead) }
  }

  none
}

fn find_false_mark(sheet: Sheet, truth: Story) -> Mark? {
  claim match result {
    some(mark) => is_first_false(mark, sheet, truth)
    none => every mark: Mark { not is_false(mark, sheet, truth) }
  }

  for square in 0..square_count {
    for visitor in Visitor.all {
      mark = Mark {
        square,
        visitor,
        kind: if truth.trod_on(visitor, square) { :cant } else { :must },
      }

      if sheet.has_mark(mark) and sheet.print_of(visitor) is none { return mark }
    }
  }

  none
}

// Carries on from the player's prints until another visitor is pinned down.
fn find_lead(sheet: Sheet, clues: Clues, wits: Wits) -> Lead? {
  claim if result is some(lead) {
    sheet.print_of(lead.visitor) is none and lead.is_enough(clues)
  }

  claim every story: Story {
    if result is some(lead) and story.explains(clues) and sheet.agrees_with(story) {
      lead.others.is_true_of(story)
    }
  }

  unplaced = Visitor.all.filter(visitor => sheet.print_of(visitor) is none)
  var options = solver.all_options()
  for print in sheet.placed() { options.prints[Int(print.visitor)] = [print] }
  loop {
    invariant every story: Story {
      if story.explains(clues) and sheet.agrees_with(story) { options.include(story) }
    }

    fewer = options.narrowed(clues, wits)
    if fewer == options { return none }
    leads = unplaced
      .filter(visitor => fewer.prints[Int(visitor)].size == 1)
      .filter_map(visitor => lead_for(visitor, options.known_by(wits), clues, wits))
    if leads.min_by(lead => lead.squares.size) is some(simplest) { return simplest }
    options = fewer
  }
}

// The visitor's own mud, and the squares that rule out their other ways of covering it.
// Returns none unless they leave just one.
fn lead_for(visitor: Visitor, known: Knowledge, clues: Clues, wits: Wits) -> Lead? {
  claim if result is some(lead) { lead.visitor == visitor and lead.is_enough(clues) }
  claim every story: Story {
    if result is some(lead) and known.is_true_of(story) { lead.others.is_true_of(story) }
  }

  var others = known
  others.treads[Int(visitor)] = knowledge.unknown
  own = mat.squares_where(square => clues[square] == :mud(visitor))
  candidates = all_prints(visitor).filter(print => own.all(square => print.covers(square)))
  var witnesses = List<Square>(), left = List<Print>()
  for done, print in candidates {
    invariant every story: Story {
      if others.is_true_of(story) and candidates[..done].has(story.print_of(visitor)) {
        left.has(story.print_of(visitor))
          or any square in witnesses { not story.bears_out(clues[square], square) }
      }
    }

    match solver.witnesses_against(print, clues, others, wits) {
      some(against) => witnesses.extend(against)
      none => left.push(print)
    }
  }

  if left.size != 1 { return none }
  squares = mat.squares_where(square => own.has(square) or witnesses.has(square))
  lead = Lead { visitor, squares, wits, others }
  prove every story: Story {
    if lead.admits(story, clues) { story.print_of(visitor) == left[0] }
  } by {
    prove every square in own { story.bears_out(:mud(visitor), square) }
    prove every square in witnesses { story.bears_out(clues[square], square) }
  }

  lead
}

// Whether a hint that was given for the sheet `then` is still worth showing. A lead lasts while the
// player tries its visitor in different places.
pub fn Hint.still_applies(self, then: Sheet, now: Sheet, puzzle: Puzzle) -> Bool {
  match self {
    :misplaced(print) => now.placed().has(print)
    :false_mark(mark) => now.has_mark(mark) and now.print_of(mark.visitor) is none
    :lead(lead) => then.placed().all(print => now.placed().has(print))
      and now.print_of(lead.visitor) != puzzle.truth.print_of(lead.visitor)
  }
}
