// What the player has put on the mat: prints, and pencil marks.
import json { Json }
import ./knowledge { Knowledge }
import ./mat { Square }
import ./prints { Print }
import ./story { Story }
import ./visitors { Visitor }

// A note that this visitor may have trodden on this square.
pub data Mark { square: Square, visitor: Visitor }
Mark is Json

pub type Sheet { prints: Map<Visitor, Print> = Map(), marks: Set<Mark> = Set() }
  // No visitor has two prints.
  claim every visitor, print in @prints { print.visitor == visitor }

pub Sheet is Json

pub fn Sheet.new() -> Sheet { Sheet {} }

pub fn Sheet.print_of(self, visitor: Visitor) -> Print? { @prints.get(visitor) }

pub fn Sheet.placed(self) -> List<Print> {
  claim every print: Print { result.has(print) == (@print_of(print.visitor) == print) }

  Visitor.all.filter_map(visitor => @print_of(visitor))
}

pub fn Sheet.treaders(self, square: Square) -> List<Visitor> {
  @placed().filter(print => print.covers(square)).map(print => print.visitor)
}

// Replaces any print that the same visitor had.
pub fn Sheet.place(edit self, print: Print) {
  claim every visitor: Visitor {
    @print_of(visitor)
      == if visitor == print.visitor { some(print) } else { old @print_of(visitor) }
  }

  // A print never rubs out a mark.
  claim identical(@marks, old @marks)

  @prints[print.visitor] = print
}

pub fn Sheet.lift(edit self, visitor: Visitor) {
  claim every other: Visitor {
    @print_of(other) == if other == visitor { none } else { old @print_of(other) }
  }

  claim identical(@marks, old @marks)

  @prints.swap_remove(visitor)
}

pub fn Sheet.has_marks(self) -> Bool { @marks.size > 0 }

pub fn Sheet.marks_on(self, square: Square) -> List<Visitor> {
  claim every visitor: Visitor { result.has(visitor) == @marks.has(Mark { square, visitor }) }

  Visitor.all.filter(visitor => @marks.has(Mark { square, visitor }))
}

pub fn Sheet.set_mark(edit self, mark: Mark, is_on: Bool) {
  claim every other: Mark {
    @marks.has(other) == if other == mark { is_on } else { old @marks.has(other) }
  }

  // A mark never moves a print.
  claim identical(@prints, old @prints)

  if is_on { @marks.add(mark) } else { @marks.swap_remove(mark) }
}

pub fn Sheet.erase_marks(edit self) {
  claim every mark: Mark { not @marks.has(mark) }
  claim identical(@prints, old @prints)

  @marks = Set()
}

// Whether every print that has been placed is where the story has it.
pub spec fn Sheet.agrees_with(self, story: Story) -> Bool {
  every visitor, print in @prints { story.print_of(visitor) == print }
}

pub spec fn Sheet.is_full(self) -> Bool {
  every visitor: Visitor { @print_of(visitor) is not none }
}

pub spec fn Sheet.print_by(self, visitor: Visitor) -> Print {
  require @print_of(visitor) is not none

  @prints[visitor]
}

pub fn Sheet.known(self) -> Knowledge {
  claim every story: Story {
    if @agrees_with(story) { result.is_true_of(story) }
  }

  claim every visitor: Visitor {
    if @print_of(visitor) is some(print) { result.is_sure_of(print) }
  }

  knowledge.assuming(@placed())
}
