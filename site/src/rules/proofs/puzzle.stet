// The lemmas behind the claims in puzzle.stet.
part of puzzle

// If no chain led from `earlier` to `later`, holding `earlier` back would explain the clues too.
proof fn overlooks_nothing(puzzle: Puzzle, links: [Link], earlier: Visitor, later: Visitor) {
  require every link: Link { links.has(link) == puzzle.shows(link) }
  require is_always_before(earlier, later, puzzle.clues)
  claim order.precedes(links, earlier, later)

  prove order.respects(puzzle.truth, links)
  prove every visitor: Visitor { not order.precedes(links, visitor, visitor) } by {
    order.precedes_is_true(puzzle.truth, links, visitor, visitor)
  }

  timetable.fits(puzzle.truth.prints, links, earlier)
  spec story = timetable.story_for(puzzle.truth.prints, links, earlier)
  prove every square in 0..square_count { story.bears_out(puzzle.clues[square], square) } by {
    if puzzle.clues[square] is :mud(last) {
      prove every other: Visitor {
        if puzzle.shows(Link { earlier: other, later: last, square }) {
          story.came_before(other, last)
        }
      }
    }
  }
}

// Whether the ordered pairs before this row and column are each listed once, and no others are.
spec fn is_listed_up_to(pairs: [Question], links: [Link], row: Int, column: Int) -> Bool {
  every earlier: Visitor {
    every later: Visitor {
      is_done = Int(earlier) < row or (Int(earlier) == row and Int(later) < column)
      times_asked(pairs, earlier, later) == Int(is_done and order.precedes(links, earlier, later))
    }
  }
}
