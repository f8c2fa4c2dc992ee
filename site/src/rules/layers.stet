// Decides whose mud the player sees on a square.
import ./mat { Square }
import ./order { Link }
import ./prints { Print }
import ./progress { Progress }
import ./puzzle { Puzzle }
import ./story { Story }
import ./visitors { Visitor }

// The prints on this square that the links don't put under another that's on it. If there are
// several, the square is striped with them.
pub fn on_top(prints: [Print], links: [Link], square: Square) -> List<Print> {
  claim every print: Print {
    result.has(print)
      == (prints.has(print) and print.covers(square) and every other in prints {
        if other.covers(square) { not order.precedes(links, print.visitor, other.visitor) }
      })
  }

  here = prints.filter(print => print.covers(square))
  last = order.could_be_last(links, here.map(print => print.visitor))
  here.filter(print => last.has(print.visitor))
}

// The last print on a square is never hidden, however many questions have been answered, and
// whichever prints are on the mat, as in a replay. That's so in every order that fits the clues.
pub proof fn last_is_never_hidden(
  progress: Progress,
  puzzle: Puzzle,
  story: Story,
  prints: [Print],
  last: Print,
  square: Square,
) {
  require story.explains(puzzle.clues)
  require prints.has(last) and last.covers(square)
  require every other in prints {
    if other.covers(square) { not story.came_before(last.visitor, other.visitor) }
  }

  claim if progress.links(puzzle) returns links { on_top(prints, links, square).has(last) }

  if progress.links(puzzle) returns links {
    prove order.respects(story, links)
    prove every other in prints {
      if other.covers(square) { not order.precedes(links, last.visitor, other.visitor) }
    } by {
      order.precedes_is_true(story, links, last.visitor, other.visitor)
    }
  }
}

// Once a case is solved, a square whose clue is a color shows no other mud.
pub proof fn solved_color_is_alone(
  progress: Progress,
  puzzle: Puzzle,
  square: Square,
  last: Visitor,
) {
  require progress.stage(puzzle) is :solved and puzzle.clues[square] == :mud(last)

  claim if progress.links(puzzle) returns links {
    every print in on_top(progress.sheet.placed(), links, square) { print.visitor == last }
  }

  if progress.links(puzzle) returns links {
    prove every link in links { order.precedes(links, link.earlier, link.later) } by {
      order.link_precedes(links, link)
    }

    prove every earlier: Visitor {
      if puzzle.shows(Link { earlier, later: last, square }) {
        order.precedes(links, earlier, last)
      }
    }

    prove puzzle.truth.print_of(last).covers(square)
    prove progress.sheet.placed().has(puzzle.truth.print_of(last))
  }
}
