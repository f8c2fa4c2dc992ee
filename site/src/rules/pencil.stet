// What follows from the player's pencil marks. Like the verdicts, this goes by the clues and the
// sheet alone, and is never shown the answer.
import ./knowledge { Knowledge, Trod }
import ./mat { Square, square_count }
import ./prints { Print, all_prints }
import ./sheet { Kind, Mark, Sheet }
import ./story { Clues, Story }
import ./verdicts { judge, judge_by }
import ./visitors { Visitor }

part proofs/pencil

// Whether the sheet has this visitor on this square, by their print or else by a Must.
spec fn puts_on(sheet: Sheet, visitor: Visitor, square: Square) -> Bool {
  match sheet.print_of(visitor) {
    some(print) => print.covers(square)
    none => sheet.has_mark(Mark { square, visitor, kind: :must })
  }
}

spec fn keeps_off(sheet: Sheet, visitor: Visitor, square: Square) -> Bool {
  match sheet.print_of(visitor) {
    some(print) => not print.covers(square)
    none => sheet.has_mark(Mark { square, visitor, kind: :cant })
  }
}

// Whether the story bears out every print, and every Must and Can't of a visitor who isn't placed.
pub spec fn is_true(sheet: Sheet, story: Story) -> Bool {
  sheet.agrees_with(story) and every visitor: Visitor {
    every square: Square {
      not if story.trod_on(visitor, square) {
        keeps_off(sheet, visitor, square)
      } else {
        puts_on(sheet, visitor, square)
      }
    }
  }
}

// Takes each Must as trodden and each Can't as not, beside the prints.
pub fn known_with_marks(sheet: Sheet) -> Knowledge {
  // So Maybes never count, and nor do the marks of a visitor who is placed.
  claim every visitor: Visitor {
    every square: Square {
      (result.trod(visitor, square) == :yes) == puts_on(sheet, visitor, square)
        and (result.trod(visitor, square) == :no) == keeps_off(sheet, visitor, square)
    }
  }

  claim every story: Story {
    if is_true(sheet, story) { result.is_true_of(story) }
  }

  var found = Knowledge {}
  for done, visitor in Visitor.all {
    invariant every other: Visitor {
      if Int(other) < done { found.treads[Int(other)] == treads_on(sheet, other) }
    }

    found.treads[Int(visitor)] = treads_on(sheet, visitor)
  }

  found
}

fn treads_on(sheet: Sheet, visitor: Visitor) -> knowledge.Treads {
  claim every square: Square {
    (result[square] == :yes) == puts_on(sheet, visitor, square)
      and (result[square] == :no) == keeps_off(sheet, visitor, square)
  }

  if sheet.print_of(visitor) is some(print) { return knowledge.treads_of(print) }
  var treads = knowledge.unknown
  for square in 0..square_count {
    treads[square] = match sheet.mark_of(visitor, square) {
      some(:must) => Trod.yes
      some(:cant) => Trod.no
      else => Trod.maybe
    }
  }

  treads
}

// The squares that the marks would turn red, and the prints alone don't.
pub fn dashed(sheet: Sheet, clues: Clues) -> List<Square> {
  claim every square: Square {
    result.has(square)
      == (judge_by(known_with_marks(sheet), clues)[square] == :upset
        and judge(sheet, clues)[square] != :upset)
  }

  // The mat never talks a player out of marks that are right.
  claim every story: Story {
    if story.explains(clues) and is_true(sheet, story) { result.is_empty() }
  }

  (by_prints, with_marks) = (judge(sheet, clues), judge_by(known_with_marks(sheet), clues))
  mat.squares_where(square => with_marks[square] == :upset and by_prints[square] != :upset)
}

// Whether the print is a way for its visitor to stand, going by each square in turn.
spec fn is_way(print: Print, sheet: Sheet, clues: Clues) -> Bool {
  every square: Square {
    others = Visitor.all.count(other => other != print.visitor and puts_on(sheet, other, square))
    if print.covers(square) {
      not keeps_off(sheet, print.visitor, square)
        and not (clues[square] is :trodden(times) and others >= times)
    } else {
      not puts_on(sheet, print.visitor, square) and clues[square] != :mud(print.visitor)
    }
  }
}

// The visitor's ways to stand, or none if they're placed. This is only bookkeeping, so it leaves
// out the reasoning that the solver does.
pub fn ways(sheet: Sheet, visitor: Visitor, clues: Clues) -> List<Print>? {
  claim (result is none) == (sheet.print_of(visitor) is not none)
  claim every print: Print {
    if result is some(found) {
      found.has(print) == (print.visitor == visitor and is_way(print, sheet, clues))
    }
  }

  // The real print is never lost while the sheet is right.
  claim every story: Story {
    if result is some(found) and story.explains(clues) and is_true(sheet, story) {
      found.has(story.print_of(visitor))
    }
  }

  if sheet.print_of(visitor) is not none { return none }
  prove every story: Story {
    if story.explains(clues) and is_true(sheet, story) {
      is_way(story.print_of(visitor), sheet, clues)
    }
  } by {
    real_print_is_way(sheet, visitor, clues, story)
  }

  marked = known_with_marks(sheet)
  prove every square: Square {
    others_on(marked, visitor, square)
      == Visitor.all.count(other => other != visitor and puts_on(sheet, other, square))
  }

  needed = mat.squares_where(
    square => clues[square] == :mud(visitor) or marked.trod(visitor, square) == :yes
  )
  barred = mat.squares_where(
    square => marked.trod(visitor, square) == :no
      or (clues[square] is :trodden(times) and others_on(marked, visitor, square) >= times)
  )

  all_prints(visitor).filter(
    print => needed.all(square => print.covers(square))
      and not barred.any(square => print.covers(square))
  )
}

fn others_on(marked: Knowledge, visitor: Visitor, square: Square) -> Int {
  Visitor.all.count(other => other != visitor and marked.trod(other, square) == :yes)
}

// What Fill in leaves on a square, for a visitor who has these ways and had this mark.
spec fn filled_in(found: [Print], square: Square, had: Kind?) -> Kind? {
  if found.all(print => print.covers(square)) { return :must }
  if found.any(print => print.covers(square)) { return :maybe }
  if had == :cant { :cant } else { none }
}

// Pencils in the visitor's ways. It does nothing if they're placed or have none.
pub fn fill_in(edit sheet: Sheet, visitor: Visitor, clues: Clues) {
  claim every other: Visitor { sheet.print_of(other) == (old sheet).print_of(other) }
  claim every other: Visitor {
    every square: Square {
      had = (old sheet).mark_of(other, square)
      sheet.mark_of(other, square) == match ways(old sheet, visitor, clues) {
        some(found) if other == visitor and not found.is_empty() => filled_in(found, square, had)
        else => had
      }
    }
  }

  // It never takes back a Must or a Can't, and writes nothing false on a sheet that's right.
  claim every mark: Mark {
    if mark.kind != :maybe and (old sheet).has_mark(mark) { sheet.has_mark(mark) }
  }

  claim every story: Story {
    if story.explains(clues) and is_true(old sheet, story) { is_true(sheet, story) }
  }

  found = ways(sheet, visitor, clues) else return
  if found.is_empty() { return }
  for square, trod in knowledge.treads_of_any(found) {
    invariant every other: Visitor {
      every place: Square {
        had = (old sheet).mark_of(other, place)
        sheet.mark_of(other, place)
          == if other == visitor and place < square { filled_in(found, place, had) } else { had }
      }
    }

    match trod {
      :yes => sheet.write(Mark { square, visitor, kind: :must })
      :maybe => sheet.write(Mark { square, visitor, kind: :maybe })
      :no => sheet.rub_out(Mark { square, visitor, kind: :maybe })
    }
  }
}
