// What the mat says while the prints are being placed.
import ../rules/hints { Hint }
import ../rules/mat { Square, name_of }
import ../rules/pencil
import ../rules/sheet { Kind, Sheet }
import ../rules/story { Clue, Clues }
import ../rules/verdicts
import ./phrases { times }

// The mat's first objection to these prints, or if it has none, to the pencil marks.
pub fn complaint(sheet: Sheet, clues: Clues) -> Text? {
  claim (result is not none)
    == (verdicts.judge(sheet, clues).has(:upset) or not pencil.dashed(sheet, clues).is_empty())

  objection = verdicts.first_objection(sheet.known(), clues) else return blame_pencil(sheet, clues)
  match objection {
    :broken(square) => grievance(clues[square], name_of(square), sheet.treaders(square).size)
    :paradox(ring) => "Impossible! {phrases.evidence(ring)}. Somebody had to be first."
  }
}

fn grievance(clue: Clue, place: Str, prints_there: Int) -> Text? {
  match clue {
    :trodden(0) => "Get off {place}! Nobody trod there. It is spotless, and I am very proud of it."
    :trodden(count) if prints_there > count => "{place} was trodden on {times(count)}, not {times(prints_there)}. Do not make it worse than it was."
    :trodden(count) =>
      "{place} was trodden on {times(count)}, and you have too few visitors left to account for it."
    :mud(last) =>
      "That is the {last.title}’s {last.mud} on {place}. Your {last.title} does not even touch it!"
    :silent => none
  }
}

fn blame_pencil(sheet: Sheet, clues: Clues) -> Text? {
  proved require not verdicts.judge(sheet, clues).has(:upset)

  claim (result is none) == pencil.dashed(sheet, clues).is_empty()

  spec dashed = pencil.dashed(sheet, clues)
  prove dashed.is_empty() or dashed.has(dashed[0])
  known = pencil.known(sheet)
  match try verdicts.first_objection(known, clues) {
    :broken(square) => pencil_grievance(clues[square], name_of(square), known.fewest_on(square))
    :paradox(ring) => "Your pencil asks the impossible! {phrases.evidence(ring)}."
  }
}

fn pencil_grievance(clue: Clue, place: Str, visitors_there: Int) -> Text? {
  match clue {
    :trodden(0) => "Get your pencil off {place}! Nobody trod there, whatever it says."
    :trodden(count) if visitors_there > count => "{place} was trodden on {times(count)}, and your pencil makes it {times(visitors_there)}. Rub something out."
    :trodden(count) => "{place} was trodden on {times(count)}, and your pencil leaves too few visitors to account for it."
    :mud(last) =>
      "That is the {last.title}’s {last.mud} on {place}, and your pencil says that it can’t be!"
    :silent => none
  }
}

// What the mat says when it has no complaint. It doesn't follow that the prints are right.
pub table small_talk(placed: Int) -> Str {
  0    => "Six visitors, and not one of them wiped. Choose a sole, and show me where it landed."
  1    => "Ugh, I can feel it all over again. No objections so far."
  2    => "Two. I was woven for better things, you know."
  3    => "Halfway. I do not say that you are right, only that I cannot object."
  4    => "Four. The bath mat never has to put up with this."
  else => "One more. If it will not fit, one of the others is lying."
}

pub fn advice(hint: Hint) -> Text {
  if hint is :false_mark(mark) {
    return "Since you ask, the {mark.visitor.title}’s {mark.kind.title} on {name_of(mark.square)} is wrong."
  }

  :lead(lead) = hint else return "Since you ask, that is not how the {hint.visitor().title} stood."
  opening = match lead.wits {
    :one_by_one => "Must I do everything? The"
    :pencil => "Pencil in where the others can reach. Then the"
    :order => "Pencil in the others, and mind who is under whom. Then the"
  }

  "{opening} gold squares leave the {lead.visitor.title} only one way to stand."
}

// Puts a square's clue into words, with what the player has put there.
pub fn describe(square: Square, clue: Clue, sheet: Sheet) -> Text {
  var text = "{name_of(square)}: {report(clue)}"
  treaders = sheet.treaders(square)
  if not treaders.is_empty() { text.add(" You have {phrases.titles(treaders)} here.") }
  for kind in Kind.all {
    marked = sheet.marks_on(square).filter(mark => mark.kind == kind)
    if not marked.is_empty() {
      text.add(" {kind.title}: {marked.map(it => "{it.visitor.title}").join(", ")}.")
    }
  }

  text
}

// The page leaves room for this. A sole that's being carried in still has its marks.
pub const longest_description = "C2: “The Wizard was here last. Look at this purple bog ooze!” You have the Aunt, the Yeti, the Goose and the Wizard here. Maybe: Postie. Must: Horse. Can’t: Wizard."

fn report(clue: Clue) -> Text {
  match clue {
    :trodden(0) => "“Never trodden on, thank goodness.”"
    :trodden(1) => "“Trodden on once, which was plenty.”"
    :trodden(count) => "“Trodden on {times(count)}. The indignity!”"
    :mud(last) => "“The {last.title} was here last. Look at this {last.mud}!”"
    :silent => "“I would rather not discuss it.”"
  }
}
