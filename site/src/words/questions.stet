// What the mat says while it asks who came first.
import ../rules/puzzle { Question }
import ./phrases

const praise: List<Text> = ["Quite so.", "Correct, regrettably.", "Just as I recall."]

pub fn ask(question: Question, answered: Int) -> Text {
  opening = if answered == 0 {
    "Yes! That is exactly where they stood."
  } else {
    praise[answered % praise.size][..]
  }

  warning = if question.chain.size > 1 { " No single square will tell you this one." } else { "" }
  choices = question.choices().map(visitor => "the {visitor.title}").join(" or ")
  "{opening}{warning} Who came first, {choices}?"
}

pub fn after_wrong_answer(question: Question) -> Text {
  "Certainly not. {phrases.evidence(question.chain)}. Whoever is underneath came first."
}
