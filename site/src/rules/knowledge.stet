// What's known so far about who trod where. The solver fills this in from the prints that it hasn't
// ruled out. The game fills it in from the player's prints alone, in `Sheet.known_from_prints`, or
// from their Musts and Can'ts as well, in `pencil.known_with_marks`.
import ./mat { Square, square_count }
import ./prints { Print }
import ./story { Story }
import ./visitors { Visitor, visitor_count }

pub type Trod = yes | no | maybe

// Whether one visitor trod on each square.
pub type Treads = [Trod; square_count]

pub const unknown: Treads = [Trod.maybe; square_count]

pub spec fn allows(treads: Treads, print: Print) -> Bool {
  every square in 0..square_count {
    treads[square] != if print.covers(square) { Trod.no } else { Trod.yes }
  }
}

pub fn treads_of(print: Print) -> Treads {
  claim every square in 0..square_count {
    result[square] == if print.covers(square) { Trod.yes } else { Trod.no }
  }

  covered = print.squares()
  var treads = [Trod.no; square_count]
  for done, square in covered {
    invariant every other: Square {
      treads[other] == if covered[..done].has(other) { Trod.yes } else { Trod.no }
    }

    treads[square] = :yes
  }

  treads
}

// What's certain if a visitor left one of these prints.
pub fn treads_of_any(options: [Print]) -> Treads {
  claim every print in options { allows(result, print) }
  claim every square: Square {
    (result[square] == :no) == options.all(print => not print.covers(square))
      and (result[square] == :yes)
        == (not options.is_empty() and options.all(print => print.covers(square)))
  }

  var treads = unknown
  for square in 0..square_count {
    if options.all(print => print.covers(square)) { treads[square] = :yes }
    if options.all(print => not print.covers(square)) { treads[square] = :no }
  }

  treads
}

pub data Knowledge { treads: [Treads; visitor_count] = [unknown; visitor_count] }

// Whether everything that's known is true of this story.
pub spec fn Knowledge.is_true_of(self, story: Story) -> Bool {
  every i in 0..visitor_count { allows(@treads[i], story.prints[i]) }
}

// Whether this print's visitor is known to have trodden on all of its squares, and on no others.
pub spec fn Knowledge.is_sure_of(self, print: Print) -> Bool {
  every square in 0..square_count {
    @treads[Int(print.visitor)][square] == if print.covers(square) { Trod.yes } else { Trod.no }
  }
}

// Takes these prints for granted, and knows nothing of anyone else.
pub fn assuming(prints: [Print]) -> Knowledge {
  claim every story: Story {
    if prints.all(print => story.print_of(print.visitor) == print) { result.is_true_of(story) }
  }

  claim every print in prints {
    if prints.all(other => other.visitor != print.visitor or other == print) {
      result.is_sure_of(print)
    }
  }

  var known = Knowledge {}
  for print in prints { known.treads[Int(print.visitor)] = treads_of(print) }

  known
}

pub fn Knowledge.supposing(self, print: Print) -> Knowledge {
  claim every story: Story {
    if @is_true_of(story) and story.print_of(print.visitor) == print { result.is_true_of(story) }
  }

  var known = self
  known.treads[Int(print.visitor)] = treads_of(print)
  known
}

pub fn Knowledge.trod(self, visitor: Visitor, square: Square) -> Trod {
  claim every story: Story {
    if @is_true_of(story) {
      result != if story.trod_on(visitor, square) { Trod.no } else { Trod.yes }
    }
  }

  @treads[Int(visitor)][square]
}

pub fn Knowledge.fewest_on(self, square: Square) -> Int {
  claim every story: Story {
    if @is_true_of(story) { result <= story.times_trodden(square) }
  }

  Visitor.all.count(visitor => @trod(visitor, square) == :yes)
}

pub fn Knowledge.most_on(self, square: Square) -> Int {
  claim every story: Story {
    if @is_true_of(story) { story.times_trodden(square) <= result }
  }

  Visitor.all.count(visitor => @trod(visitor, square) != :no)
}
