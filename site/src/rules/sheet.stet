// What the player has put on the mat: prints, and pencil marks.
import json { Json }
import ./knowledge { Knowledge }
import ./mat { Square }
import ./prints { Print }
import ./story { Story }
import ./visitors { Visitor }

pub table Kind | title: Str {
  maybe        | "Maybe"
  must         | "Must"
  cant         | "Can’t"
}

Kind is Json

// A note that this visitor may, must or can't have trodden on this square. The first saves have no
// kinds, and their marks are Maybes.
pub data Mark { square: Square, visitor: Visitor, kind: Kind = :maybe }
Mark is Json

pub type Sheet { prints: Map<Visitor, Print> = Map(), marks: Set<Mark> = Set() }
  // No visitor has two prints.
  claim every visitor, print in @prints { print.visitor == visitor }
  // No visitor has two marks on a square.
  claim every mark in @marks {
    every kind in Kind.all { kind == mark.kind or not @marks.has(Mark { ..mark, kind }) }
  }

pub Sheet is Json

pub fn Sheet.new() -> Sheet { Sheet {} }

pub fn Sheet.print_of(self, visitor: Visitor) -> Print? { @prints.get(visitor) }

pub fn Sheet.placed(self) -> List<Print> {
  claim every print: Print { result.has(print) == (@print_of(print.visitor) == print) }

  Visitor.all.filter_map(visitor => @print_of(visitor))
}

pub fn Sheet.treaders(self, square: Square) -> List<Visitor> {
  @placed().filter(print => print.covers(square)).map(print => print.visitor)
}

// Replaces any print that the same visitor had.
pub fn Sheet.place(edit self, print: Print) {
  claim every visitor: Visitor {
    @print_of(visitor)
      == if visitor == print.visitor { some(print) } else { old @print_of(visitor) }
  }

  // A print never rubs out a mark.
  claim identical(@marks, old @marks)

  @prints[print.visitor] = print
}

pub fn Sheet.lift(edit self, visitor: Visitor) {
  claim every other: Visitor {
    @print_of(other) == if other == visitor { none } else { old @print_of(other) }
  }

  claim identical(@marks, old @marks)

  @prints.swap_remove(visitor)
}

pub fn Sheet.has_marks(self) -> Bool {
  claim result == any mark: Mark { @has_mark(mark) }

  @marks.size > 0
}

pub fn Sheet.has_mark(self, mark: Mark) -> Bool { @marks.has(mark) }

pub fn Sheet.mark_of(self, visitor: Visitor, square: Square) -> Kind? {
  claim every kind: Kind {
    (result == kind) == @has_mark(Mark { square, visitor, kind })
  }

  Kind.all.first_where(kind => @has_mark(Mark { square, visitor, kind }))
}

// These are in the order of the cards.
pub fn Sheet.marks_on(self, square: Square) -> List<Mark> {
  claim every mark: Mark {
    result.has(mark) == (mark.square == square and @has_mark(mark))
  }

  Visitor.all.filter_map(visitor => Mark { square, visitor, kind: try @mark_of(visitor, square) })
}

// Writes over any mark that the same visitor had on the square.
pub fn Sheet.write(edit self, mark: Mark) {
  claim every other: Mark {
    @has_mark(other)
      == if other.square == mark.square and other.visitor == mark.visitor {
        other == mark
      } else {
        old @has_mark(other)
      }
  }

  // A mark never moves a print.
  claim identical(@prints, old @prints)

  if @mark_of(mark.visitor, mark.square) is some(kind) { @rub_out(Mark { ..mark, kind }) }
  @marks.add(mark)
}

// Leaves a mark of any other kind.
pub fn Sheet.rub_out(edit self, mark: Mark) {
  claim every other: Mark { @has_mark(other) == (other != mark and old @has_mark(other)) }
  claim identical(@prints, old @prints)

  @marks.swap_remove(mark)
}

pub fn Sheet.erase_marks(edit self) {
  claim every mark: Mark { not @marks.has(mark) }
  claim identical(@prints, old @prints)

  @marks = Set()
}

// What the mat shows of this sheet. `stamped` is the sheet as it was before any gesture that's
// still going on, so that a visitor's marks can be aimed by until their sole is let go.
pub fn Sheet.in_sight(self, stamped: Sheet) -> Sheet {
  // No mark of a stamped visitor shows, and every mark of anyone else does.
  claim every mark: Mark {
    result.has_mark(mark) == (@has_mark(mark) and stamped.print_of(mark.visitor) is none)
  }

  claim identical(result.prints, @prints)

  var marks = copy @marks
  marks.retain(mark => stamped.print_of(mark.visitor) is none)
  Sheet { prints: @prints, marks }
}

// Whether every print that has been placed is where the story has it.
pub spec fn Sheet.agrees_with(self, story: Story) -> Bool {
  every visitor, print in @prints { story.print_of(visitor) == print }
}

pub spec fn Sheet.is_full(self) -> Bool {
  every visitor: Visitor { @print_of(visitor) is not none }
}

pub spec fn Sheet.print_by(self, visitor: Visitor) -> Print {
  require @print_of(visitor) is not none

  @prints[visitor]
}

// This leaves the marks out. `pencil.known_with_marks` takes them in.
pub fn Sheet.known_from_prints(self) -> Knowledge {
  claim every story: Story {
    if @agrees_with(story) { result.is_true_of(story) }
  }

  claim every visitor: Visitor {
    if @print_of(visitor) is some(print) { result.is_sure_of(print) }
  }

  knowledge.assuming(@placed())
}
