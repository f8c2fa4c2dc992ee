// This file is only for proofs. It shows that overlaps which make no paradox can really happen, by
// giving each visitor a time of arrival that fits them.
import ./order { Link, precedes }
import ./prints { Print }
import ./story { Story }
import ./visitors { Visitor, visitor_count }

spec fn count_before(links: [Link], visitor: Visitor) -> Int {
  Visitor.all.count(other => precedes(links, other, visitor))
}

// Visitors go by how many have to precede them. `late` is held back, with all who have to follow.
spec fn time_for(links: [Link], late: Visitor, visitor: Visitor) -> Int {
  delay = if visitor == late or precedes(links, late, visitor) { visitor_count + 1 } else { 0 }
  (delay + count_before(links, visitor)) * visitor_count + Int(visitor)
}

pub spec fn story_for(prints: [Print; visitor_count], links: [Link], late: Visitor) -> Story {
  opaque

  require every i in 0..visitor_count { Int(prints[i].visitor) == i }
  claim result.prints == prints
  claim every visitor: Visitor { result.time_of(visitor) == time_for(links, late, visitor) }

  Story {
    prints,
    times: [
      time_for(links, late, :postie),
      time_for(links, late, :aunt),
      time_for(links, late, :yeti),
      time_for(links, late, :goose),
      time_for(links, late, :horse),
      time_for(links, late, :wizard),
    ],
  }
}

// The story keeps to the links, and has `late` come after everyone that it can.
pub proof fn fits(prints: [Print; visitor_count], links: [Link], late: Visitor) {
  require every i in 0..visitor_count { Int(prints[i].visitor) == i }
  require every visitor: Visitor { not precedes(links, visitor, visitor) }

  spec story = story_for(prints, links, late)
  claim order.respects(story, links)
  claim every other: Visitor {
    story.came_before(late, other) == precedes(links, late, other)
  }

  prove every link in links { story.came_before(link.earlier, link.later) } by {
    order.link_precedes(links, link)
    comes_sooner(links, late, link.earlier, link.later)
  }
}

proof fn comes_sooner(links: [Link], late: Visitor, first: Visitor, last: Visitor) {
  require precedes(links, first, last) and not precedes(links, first, first)
  claim time_for(links, late, first) < time_for(links, late, last)

  prove every other: Visitor {
    if precedes(links, other, first) { precedes(links, other, last) }
  } by {
    order.precedes_is_transitive(links, other, first, last)
  }

  prove count_before(links, first) < count_before(links, last)
}
