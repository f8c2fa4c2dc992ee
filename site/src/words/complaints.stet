// What the mat says of a red or a dashed square.
import ../rules/mat { name_of }
import ../rules/pencil
import ../rules/sheet { Sheet }
import ../rules/story { Clue, Clues }
import ../rules/verdicts
import ./phrases { times }

// The mat's first objection to these prints, or if it has none, to the pencil marks.
pub fn complaint(sheet: Sheet, clues: Clues) -> Text? {
  claim (result is not none)
    == (verdicts.judge(sheet, clues).has(:upset) or not pencil.dashed(sheet, clues).is_empty())

  objection = verdicts.first_objection(sheet.known_from_prints(), clues)
    else return blame_pencil(sheet, clues)
  match objection {
    :broken(square) => grievance(clues[square], name_of(square), sheet.treaders(square).size)
    :paradox(ring) => "Impossible! {phrases.evidence(ring)}. Somebody had to be first."
  }
}

fn grievance(clue: Clue, place: Str, prints_there: Int) -> Text? {
  match clue {
    :trodden(0) => "Get off {place}! Nobody trod there. It is spotless, and I am very proud of it."
    :trodden(count) if prints_there > count => "{place} was trodden on {times(count)}, not {times(prints_there)}. Do not make it worse than it was."
    :trodden(count) =>
      "{place} was trodden on {times(count)}, and you have too few visitors left to account for it."
    :mud(last) =>
      "That is the {last.title}’s {last.mud} on {place}. Your {last.title} does not even touch it!"
    :silent => none
  }
}

fn blame_pencil(sheet: Sheet, clues: Clues) -> Text? {
  proved require not verdicts.judge(sheet, clues).has(:upset)

  claim (result is none) == pencil.dashed(sheet, clues).is_empty()

  spec dashed = pencil.dashed(sheet, clues)
  prove dashed.is_empty() or dashed.has(dashed[0])
  known = pencil.known_with_marks(sheet)
  match try verdicts.first_objection(known, clues) {
    :broken(square) => pencil_grievance(clues[square], name_of(square), known.fewest_on(square))
    :paradox(ring) => "Your pencil asks the impossible! {phrases.evidence(ring)}."
  }
}

fn pencil_grievance(clue: Clue, place: Str, visitors_there: Int) -> Text? {
  match clue {
    :trodden(0) => "Get your pencil off {place}! Nobody trod there, whatever it says."
    :trodden(count) if visitors_there > count => "{place} was trodden on {times(count)}, and your pencil makes it {times(visitors_there)}. Rub something out."
    :trodden(count) => "{place} was trodden on {times(count)}, and your pencil leaves too few visitors to account for it."
    :mud(last) =>
      "That is the {last.title}’s {last.mud} on {place}, and your pencil says that it can’t be!"
    :silent => none
  }
}
