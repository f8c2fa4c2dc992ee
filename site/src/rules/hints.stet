// Finds the next thing that a player could work out.
import ./mat { Square }
import ./prints { Print, all_prints }
import ./puzzle { Puzzle }
import ./sheet { Sheet }
import ./solver { Options, Wits }
import ./story { Clues }
import ./visitors { Visitor }

// With these wits, the clues on these squares leave the visitor only one place to stand.
pub data Lead { visitor: Visitor, squares: List<Square>, wits: Wits }

pub type Hint = misplaced(Print) | lead(Lead)

pub fn Hint.visitor(self) -> Visitor {
  match self {
    :misplaced(print) => print.visitor
    :lead(lead) => lead.visitor
  }
}

// Returns none if all six prints are right.
pub fn find(sheet: Sheet, puzzle: Puzzle) -> Hint? {
  wrong = sheet.placed().first_where(print => print != puzzle.truth.print_of(print.visitor))
  if wrong is some(print) { return :misplaced(print) }
  for wits in Wits.all {
    if find_lead(sheet, puzzle.clues, wits) is some(lead) { return :lead(lead) }
  }

  none
}

// Carries on from the player's prints until another visitor is pinned down.
fn find_lead(sheet: Sheet, clues: Clues, wits: Wits) -> Lead? {
  unplaced = Visitor.all.filter(visitor => sheet.print_of(visitor) is none)
  var options = solver.all_options()
  for print in sheet.placed() { options.prints[Int(print.visitor)] = [print] }
  loop {
    fewer = options.narrowed(clues, wits)
    if fewer == options { return none }
    leads = unplaced
      .filter(visitor => fewer.prints[Int(visitor)].size == 1)
      .map(visitor => Lead { visitor, squares: witnesses(visitor, options, clues, wits), wits })
    if leads.min_by(lead => lead.squares.size) is some(simplest) { return simplest }
    options = fewer
  }
}

// The visitor's own mud, and the squares that rule out their other ways of covering it.
fn witnesses(visitor: Visitor, options: Options, clues: Clues, wits: Wits) -> List<Square> {
  known = options.known_by(wits)
  own = mat.squares_where(square => clues[square] == :mud(visitor))
  others = all_prints(visitor)
    .filter(print => own.all(square => print.covers(square)))
    .flat_map(print => solver.witnesses_against(print, clues, known, wits) else [])
  mat.squares_where(square => own.has(square) or others.has(square))
}

// Whether a hint that was given for the sheet `then` is still worth showing. A lead lasts while the
// player tries its visitor in different places.
pub fn Hint.still_applies(self, then: Sheet, now: Sheet, puzzle: Puzzle) -> Bool {
  match self {
    :misplaced(print) => now.placed().has(print)
    :lead(lead) => then.placed().all(print => now.placed().has(print))
      and now.print_of(lead.visitor) != puzzle.truth.print_of(lead.visitor)
  }
}
