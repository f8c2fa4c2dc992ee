// What the mat says when it has no complaint, hint or question.
import ../rules/visitors { Visitor }

// It doesn't follow from any of these that the prints are right.
pub table while_placing(placed: Int) -> Str {
  0    => "Six visitors, and not one of them wiped. Choose a sole, and show me where it landed."
  1    => "Ugh, I can feel it all over again. No objections so far."
  2    => "Two. I was woven for better things, you know."
  3    => "Halfway. I do not say that you are right, only that I cannot object."
  4    => "Four. The bath mat never has to put up with this."
  else => "One more. If it will not fit, one of the others is lying."
}

pub const when_solved =
  "At last, somebody who listens. I have reviewed all six of them, and you as well."

// The overlaps seldom settle the whole order, so the mat doesn't swear to this one.
pub fn during_replay(arrived: [Visitor]) -> Text {
  "Here is one order that fits: {arrived.map(visitor => "{visitor.title}").join(", then ")}…"
}
