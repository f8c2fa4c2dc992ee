// What the player is holding.
import ../rules/prints { Facing }
import ../rules/visitors { Visitor, visitor_count }

pub var chosen = Visitor.postie

// The way that each sole faces while it's off the mat.
var spare_facings = [Facing.door; visitor_count]

pub fn facing_of(visitor: Visitor) -> Facing { @spare_facings[Int(visitor)] }

pub fn choose(visitor: Visitor) { @chosen = visitor }

pub fn turn() { @spare_facings[Int(@chosen)] = facing_of(@chosen).turned() }
