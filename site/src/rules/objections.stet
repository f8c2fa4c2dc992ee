// The ways in which the mat can object to an account of who trod where. The solver rules prints out
// by these, and the player hears the same ones as complaints.
import ./knowledge { Knowledge }
import ./mat { Square, square_count }
import ./order { Link }
import ./story { Clue, Clues, Story }
import ./visitors { Visitor }

// Whether the clue is false, however the unknowns turn out.
pub fn is_broken(clue: Clue, square: Square, known: Knowledge) -> Bool {
  claim every story: Story {
    if known.is_true_of(story) and story.bears_out(clue, square) { not result }
  }

  match clue {
    :trodden(times) => not (known.fewest_on(square) <= times <= known.most_on(square))
    :mud(last) => known.trod(last, square) == :no
    :silent => false
  }
}

pub fn first_broken(clues: Clues, known: Knowledge) -> Square? {
  claim every story: Story {
    if known.is_true_of(story) and story.explains(clues) { result is none }
  }

  claim (result is none) == every square: Square { not is_broken(clues[square], square, known) }
  claim if result is some(square) { is_broken(clues[square], square, known) }

  for square in 0..square_count {
    if is_broken(clues[square], square, known) { return square }
  }

  none
}

// A chain of overlaps by which someone would have come before themselves.
pub fn paradox(clues: Clues, known: Knowledge) -> List<Link>? {
  claim every story: Story {
    if known.is_true_of(story) and story.explains(clues) { result is none }
  }

  spec shown = order.find_links(clues, known)
  claim (result is none) == every visitor: Visitor { not order.precedes(shown, visitor, visitor) }
  claim if result is some(ring) {
    any visitor: Visitor { order.is_chain(ring, shown, visitor, visitor) }
  }

  claim every story: Story {
    if result is some(ring) and known.is_true_of(story) {
      any link in ring { not story.bears_out(clues[link.square], link.square) }
    }
  }

  links = order.find_links(clues, known)
  for visitor in Visitor.all {
    if order.chain(links, visitor, visitor) is some(ring) {
      prove every story: Story {
        if order.respects(story, ring) { story.came_before(visitor, visitor) }
      } by {
        order.chain_is_true(story, ring, ring, visitor, visitor)
      }

      return ring
    }
  }

  none
}
