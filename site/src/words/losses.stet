// What the player is told when a save is damaged.
import ../rules/cases { Case }
import ../rules/rescue { Loss }
import ./phrases

const most_named = 3

pub fn notice(loss: Loss) -> Text? {
  claim (result is none) == (loss is :cases(lost) and lost.is_empty())

  :cases(lost) =
    loss else return "No progress could be read from your save, so every case starts afresh."
  if lost.is_empty() { return none }
  which = if lost.size > most_named {
    "{lost.size.with_commas()} cases"
  } else {
    phrases.listed(lost.map(title))
  }

  outcome = if lost.size == 1 { "it starts" } else { "they start" }
  "Your progress in {which} couldn’t be read, so {outcome} afresh."
}

fn title(lost: Case?) -> Text {
  case = lost else return "an unknown case"
  "{case.weather.title} {case.number}"
}
