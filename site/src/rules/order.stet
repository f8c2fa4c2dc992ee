// What the overlaps say about the order of arrival.
import ./knowledge { Knowledge }
import ./mat { Square, square_count }
import ./story { Clues, Story }
import ./visitors { Visitor, visitor_count }

// Both visitors trod on the square, and it shows the later one's mud.
pub data Link { earlier: Visitor, later: Visitor, square: Square }

pub spec fn respects(story: Story, links: [Link]) -> Bool {
  every link in links { story.came_before(link.earlier, link.later) }
}

pub fn find_links(clues: Clues, known: Knowledge) -> List<Link> {
  claim every story: Story {
    if story.explains(clues) and known.is_true_of(story) { respects(story, result) }
  }

  var links = List<Link>()
  for square in 0..square_count {
    if clues[square] is :mud(later) { links.append(links_under(later, square, known)) }
  }

  links
}

fn links_under(later: Visitor, square: Square, known: Knowledge) -> List<Link> {
  claim every story: Story {
    if story.bears_out(:mud(later), square) and known.is_true_of(story) { respects(story, result) }
  }

  Visitor.all
    .filter(earlier => earlier != later and known.trod(earlier, square) == :yes)
    .map(earlier => Link { earlier, later, square })
}

// The shortest chain of links by which `first` came before `last`, or none if there isn't one. A
// chain from a visitor to themselves is a paradox.
pub fn chain(links: [Link], first: Visitor, last: Visitor) -> List<Link>? {
  claim every story: Story {
    if result is not none and respects(story, links) { story.came_before(first, last) }
  }

  for length in 1..=visitor_count {
    if chain_within(links, first, last, length) is some(found) { return found }
  }

  none
}

fn chain_within(links: [Link], first: Visitor, last: Visitor, length: Int) -> List<Link>? {
  claim every story: Story {
    if result is not none and respects(story, links) { story.came_before(first, last) }
  }

  if length <= 0 { return none }

  // A shortest chain never comes back through a visitor.
  onward = links.filter(link => link.earlier != first)
  for link in links {
    if link.earlier != first { continue }
    if link.later == last { return [link] }
    if chain_within(onward, link.later, last, length - 1) is some(rest) { return [link] + rest }
  }

  none
}

pub fn is_before(links: [Link], first: Visitor, last: Visitor) -> Bool {
  chain(links, first, last) is not none
}

// Those of a square's visitors whose mud could be on top, as far as the links say.
pub fn could_be_last(links: [Link], treaders: [Visitor]) -> List<Visitor> {
  treaders.filter(visitor => not treaders.any(other => is_before(links, visitor, other)))
}
