// What happened on the mat, and what it means for a clue to be true. Every claim about a puzzle
// comes down to the definitions in this file.
import ./mat { Square, square_count }
import ./prints { Print }
import ./visitors { Visitor, visitor_count }

// Each visitor leaves exactly one print, and no two arrive at the same time. Both arrays are in the
// order of `Visitor.all`.
pub data Story { prints: [Print; visitor_count], times: [Int; visitor_count] }
  where every i in 0..visitor_count {
    Int(prints[i].visitor) == i and every j in 0..i { times[i] != times[j] }
  }

pub fn Story.print_of(self, visitor: Visitor) -> Print {
  claim result.visitor == visitor

  @prints[Int(visitor)]
}

pub fn Story.time_of(self, visitor: Visitor) -> Int { @times[Int(visitor)] }

pub fn Story.came_before(self, earlier: Visitor, later: Visitor) -> Bool {
  @time_of(earlier) < @time_of(later)
}

pub fn Story.arrivals(self) -> List<Visitor> {
  claim is_permutation(result, Visitor.all)
  claim every i in 1..result.size { @came_before(result[i - 1], result[i]) }

  Visitor.all.sorted_by(visitor => @time_of(visitor))
}

pub fn Story.trod_on(self, visitor: Visitor, square: Square) -> Bool {
  @print_of(visitor).covers(square)
}

pub fn Story.times_trodden(self, square: Square) -> Int {
  Visitor.all.count(visitor => @trod_on(visitor, square))
}

// A square's color belongs to the last print that covers it.
pub fn Story.top_mud(self, square: Square) -> Visitor? {
  claim every visitor: Visitor { (result == visitor) == @bears_out(:mud(visitor), square) }
  claim (result is none) == (@times_trodden(square) == 0)

  Visitor.all.filter(visitor => @trod_on(visitor, square)).max_by(visitor => @time_of(visitor))
}

// A square reports how often it was trodden on, or whose mud is on top, or nothing.
pub type Clue = trodden(times: Int) | mud(Visitor) | silent

pub type Clues = [Clue; square_count]

pub fn Story.bears_out(self, clue: Clue, square: Square) -> Bool {
  match clue {
    :trodden(times) => @times_trodden(square) == times
    :mud(last) => @trod_on(last, square)
      and Visitor.all.all(
        other => other == last or not @trod_on(other, square) or @came_before(other, last)
      )
    :silent => true
  }
}

pub fn Story.explains(self, clues: Clues) -> Bool {
  every square in 0..square_count { @bears_out(clues[square], square) }
}
