import ../rules/mat
import ../rules/order { Link }
import ../rules/visitors { Visitor }

// Joins words as in "a, b and c".
pub fn listed(items: [Text]) -> Text {
  if items.size < 2 { return items.join("") }
  "{items[..items.size - 1].join(", ")} and {items[items.size - 1]}"
}

pub fn titles(visitors: [Visitor]) -> Text {
  listed(visitors.map(visitor => "the {visitor.title}"))
}

pub fn times(count: Int) -> Text {
  match count {
    1 => "once"
    2 => "twice"
    else => "{count} times"
  }
}

pub fn evidence(chain: [Link]) -> Text {
  listed(
    chain.map(
      link => "{mat.name_of(link.square)} puts the {link.earlier.title} under the {link.later.title}"
    )
  )
}

expect titles([]) == "" and titles([:aunt]) == "the Aunt"
expect titles([:aunt, :yeti, :goose]) == "the Aunt, the Yeti and the Goose"
