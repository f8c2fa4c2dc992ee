// The lemmas behind the claims in order.stet.
part of order

// If no first step leads to a short chain, there is none.
proof fn stays_out_of_reach(links: [Link], first: Visitor, last: Visitor, length: Int) {
  spec onward = links.filter(link => link.earlier != first)

  require every link in links {
    if link.earlier == first {
      link.later != last and is_out_of_reach(onward, link.later, last, length - 1)
    }
  }

  claim is_out_of_reach(links, first, last, length)

  prove every route: Route {
    if is_chain(route.steps, links, first, last) {
      length < route.steps.size and length < start_count(links)
    }
  } by {
    spec at = last_departure(route.steps, first)
    goes_onward(route.steps, links, first, last)
    has_fewer_starts(links, route.steps[at])
  }
}

spec fn last_departure(route: [Link], first: Visitor) -> Int {
  route.find_last_where(link => link.earlier == first) else 0
}

// Once a chain has left its first visitor for the last time, it needs none of their links.
proof fn goes_onward(route: [Link], links: [Link], first: Visitor, last: Visitor) {
  require is_chain(route, links, first, last)

  spec at = last_departure(route, first)
  claim route[at].later == last
    or is_chain(route[at + 1..], links.filter(link => link.earlier != first), route[at].later, last)
}

proof fn has_fewer_starts(links: [Link], used: Link) {
  require links.has(used)

  claim start_count(links.filter(link => link.earlier != used.earlier)) < start_count(links)
}

pub proof fn chain_precedes(route: Route, links: [Link], first: Visitor, last: Visitor) {
  require is_chain(route.steps, links, first, last)
  claim precedes(links, first, last)
}

pub proof fn link_precedes(links: [Link], link: Link) {
  require links.has(link)
  claim precedes(links, link.earlier, link.later)

  chain_precedes(Route { steps: [link] }, links, link.earlier, link.later)
}

pub proof fn precedes_is_transitive(links: [Link], first: Visitor, middle: Visitor, last: Visitor) {
  claim if precedes(links, first, middle) and precedes(links, middle, last) {
    precedes(links, first, last)
  }

  prove every start: Route {
    if is_chain(start.steps, links, first, middle) and precedes(links, middle, last) {
      precedes(links, first, last)
    }
  } by {
    prove every end: Route {
      if is_chain(end.steps, links, middle, last) { precedes(links, first, last) }
    } by {
      chain_precedes(Route { steps: start.steps + end.steps }, links, first, last)
    }
  }
}

pub proof fn precedes_is_true(story: Story, links: [Link], first: Visitor, last: Visitor) {
  require respects(story, links)
  claim if precedes(links, first, last) { story.came_before(first, last) }

  prove every route: Route {
    if is_chain(route.steps, links, first, last) { story.came_before(first, last) }
  } by {
    chain_is_true(story, route.steps, links, first, last)
  }
}

pub proof fn chain_is_true(
  story: Story,
  route: [Link],
  links: [Link],
  first: Visitor,
  last: Visitor,
) {
  require respects(story, links) and is_chain(route, links, first, last)
  claim story.came_before(first, last)

  if route.size > 1 {
    chain_is_true(story, route[1..], links, route[0].later, last)
  }
}

// The rest of a circle leads from the end of any step back to its start.
proof fn circle_has_way_back(links: [Link], link: Link) {
  claim if is_in_circle(link, links) {
    links.has(link) and precedes(links, link.later, link.earlier)
  }

  prove every visitor: Visitor {
    every route: Route {
      if is_chain(route.steps, links, visitor, visitor) and route.steps.has(link) {
        precedes(links, link.later, link.earlier)
      }
    }
  } by {
    goes_round(route.steps, links, visitor, route.steps.find(link) else 0)
  }
}

proof fn goes_round(route: [Link], links: [Link], visitor: Visitor, at: Int) {
  require is_chain(route, links, visitor, visitor) and 0 <= at < route.size
  claim precedes(links, route[at].later, route[at].earlier)

  spec (start, end) = (route[at].earlier, route[at].later)
  chain_precedes(Route { steps: route }, links, visitor, visitor)
  if at + 1 < route.size {
    chain_precedes(Route { steps: route[at + 1..] }, links, end, visitor)
  }

  if at > 0 {
    chain_precedes(Route { steps: route[..at] }, links, visitor, start)
  }

  precedes_is_transitive(links, end, visitor, start)
}

proof fn way_back_makes_circle(links: [Link], link: Link) {
  claim if links.has(link) and precedes(links, link.later, link.earlier) {
    is_in_circle(link, links)
  }

  prove every back: Route {
    if links.has(link) and is_chain(back.steps, links, link.later, link.earlier) {
      is_in_circle(link, links)
    }
  } by {
    spec circle = Route { steps: [link] + back.steps }
    prove is_chain(circle.steps, links, link.earlier, link.earlier) and circle.steps.has(link)
  }
}
