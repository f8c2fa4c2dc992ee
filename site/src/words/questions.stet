// What the mat says while it asks who came first.
import ../rules/puzzle { Question }
import ../rules/visitors { Visitor }
import ./phrases

const praise: List<Text> = ["Quite so.", "Correct, regrettably.", "Just as I recall."]

pub fn ask(question: Question, answered: Int) -> Text {
  opening = if answered == 0 {
    "Yes! That is exactly where they stood."
  } else {
    praise[answered % praise.size][..]
  }

  warning = if question.chain.size > 1 { " No single square will tell you this one." } else { "" }
  choices = question.choices().map(visitor => "the {visitor.title}").join(" or ")
  "{opening}{warning} Who came first, {choices}?"
}

pub fn correct(question: Question) -> Text {
  "Certainly not. {phrases.evidence(question.chain)}. Whoever is underneath came first."
}

// The overlaps seldom settle the whole order, so the mat doesn't swear to this one.
pub fn retell(arrived: [Visitor]) -> Text {
  "Here is one order that fits: {arrived.map(visitor => "{visitor.title}").join(", then ")}…"
}
