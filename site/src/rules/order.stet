// What the overlaps say about the order of arrival.
import ./knowledge { Knowledge }
import ./mat { Square, square_count }
import ./story { Clues, Story }
import ./visitors { Visitor, visitor_count }

part proofs/order

// Both visitors trod on the square, and it shows the later one's mud.
pub data Link { earlier: Visitor, later: Visitor, square: Square }

pub spec fn respects(story: Story, links: [Link]) -> Bool {
  every link in links { story.came_before(link.earlier, link.later) }
}

pub spec fn is_shown(link: Link, clues: Clues, known: Knowledge) -> Bool {
  clues[link.square] == :mud(link.later)
    and link.earlier != link.later
    and known.trod(link.earlier, link.square) == :yes
}

pub fn find_links(clues: Clues, known: Knowledge) -> List<Link> {
  claim every story: Story {
    if story.explains(clues) and known.is_true_of(story) { respects(story, result) }
  }

  claim every link: Link { result.has(link) == is_shown(link, clues, known) }

  var links = List<Link>()
  for square in 0..square_count {
    if clues[square] is :mud(later) { links.append(links_under(later, square, known)) }
  }

  links
}

fn links_under(later: Visitor, square: Square, known: Knowledge) -> List<Link> {
  claim every story: Story {
    if story.bears_out(:mud(later), square) and known.is_true_of(story) { respects(story, result) }
  }

  claim every link: Link {
    result.has(link)
      == (link.later == later
        and link.square == square
        and link.earlier != later
        and known.trod(link.earlier, square) == :yes)
  }

  Visitor.all
    .filter(earlier => earlier != later and known.trod(earlier, square) == :yes)
    .map(earlier => Link { earlier, later, square })
}

// Whether the route goes from `first` to `last` by these links, each starting where the last ended.
pub spec fn is_chain(route: [Link], links: [Link], first: Visitor, last: Visitor) -> Bool {
  route.size > 0
    and route[0].earlier == first
    and route[route.size - 1].later == last
    and (every link in route { links.has(link) })
    and (every i in 1..route.size { route[i - 1].later == route[i].earlier })
}

// Unlike a List, this can be of any length, so any two can be joined.
pub spec data Route { steps: [Link] }

pub spec fn precedes(links: [Link], first: Visitor, last: Visitor) -> Bool {
  any route: Route { is_chain(route.steps, links, first, last) }
}

// Whether the link is a step of a chain, of any length, from some visitor back to themselves.
pub spec fn is_in_circle(link: Link, links: [Link]) -> Bool {
  any visitor: Visitor {
    any route: Route {
      is_chain(route.steps, links, visitor, visitor) and route.steps.has(link)
    }
  }
}

// The shortest chain of links by which `first` came before `last`, or none if there isn't one. A
// chain from a visitor to themselves is a paradox.
pub fn chain(links: [Link], first: Visitor, last: Visitor) -> List<Link>? {
  claim every story: Story {
    if result is not none and respects(story, links) { story.came_before(first, last) }
  }

  claim if result is some(found) { is_chain(found, links, first, last) }

  // No chain is overlooked, however long it is.
  claim (result is not none) == precedes(links, first, last)
  claim every route: Route {
    if is_chain(route.steps, links, first, last) {
      result is some(found) and found.size <= route.steps.size
    }
  }

  claim every link in links {
    if link.earlier == first and link.later == last { result is some(found) and found.size == 1 }
  }

  prove every link in links {
    is_chain(Route { steps: [link] }.steps, links, link.earlier, link.later)
  }

  for length in 1..=visitor_count {
    // The shorter searches found nothing, so whatever this one finds is a shortest chain.
    invariant every route: Route {
      if is_chain(route.steps, links, first, last) { route.steps.size >= length }
    }

    if chain_within(links, first, last, length) is some(found) { return found }
  }

  none
}

fn chain_within(links: [Link], first: Visitor, last: Visitor, length: Int) -> List<Link>? {
  claim every story: Story {
    if result is not none and respects(story, links) { story.came_before(first, last) }
  }

  claim if result is some(found) { is_chain(found, links, first, last) and found.size <= length }
  claim if result is none { is_out_of_reach(links, first, last, length) }

  if length <= 0 { return none }

  // A shortest chain never comes back through a visitor.
  onward = links.filter(link => link.earlier != first)
  for link in links {
    if link.earlier != first { continue }
    if link.later == last { return [link] }
    if chain_within(onward, link.later, last, length - 1) is some(rest) { return [link] + rest }
  }

  proof stays_out_of_reach(links, first, last, length)
  none
}

// How many visitors a link starts from. A shortest chain is no longer than this.
spec fn start_count(links: [Link]) -> Int {
  Visitor.all.count(visitor => links.any(link => link.earlier == visitor))
}

// Whether a search of this length falls short of every chain. That can't be so once the length
// reaches `start_count`, unless there's no chain at all.
spec fn is_out_of_reach(links: [Link], first: Visitor, last: Visitor, length: Int) -> Bool {
  every route: Route {
    if is_chain(route.steps, links, first, last) {
      length < route.steps.size and length < start_count(links)
    }
  }
}

pub fn is_before(links: [Link], first: Visitor, last: Visitor) -> Bool {
  claim result == precedes(links, first, last)

  chain(links, first, last) is not none
}

// Every step of every paradox. A link that only leads into one, or out of it, has no way back.
pub fn circling(links: [Link]) -> List<Link> {
  claim every link: Link { result.has(link) == is_in_circle(link, links) }
  claim every story: Story {
    if respects(story, links) { result.is_empty() }
  }

  prove every link: Link {
    is_in_circle(link, links) == (links.has(link) and precedes(links, link.later, link.earlier))
  } by {
    circle_has_way_back(links, link)
    way_back_makes_circle(links, link)
  }

  links.filter(link => is_before(links, link.later, link.earlier))
}

// Those of a square's visitors whose mud could be on top, as far as the links say.
pub fn could_be_last(links: [Link], treaders: [Visitor]) -> List<Visitor> {
  claim every visitor: Visitor {
    result.has(visitor)
      == (treaders.has(visitor) and every other in treaders { not precedes(links, visitor, other) })
  }

  treaders.filter(visitor => not treaders.any(other => is_before(links, visitor, other)))
}
