// The readout is the line under the mat. It reads out the square that the player is pointing at.
import ../rules/mat { Square, name_of }
import ../rules/sheet { Kind, Sheet }
import ../rules/story { Clue }
import ./phrases { times }

// This shows while they aren't pointing at any.
pub const legend = "A number counts the prints on its square. A color shows who stepped there last. A blank could be anything."

// Puts a square's clue into words, with what the player has put there.
pub fn of_square(square: Square, clue: Clue, sheet: Sheet) -> Text {
  var text = "{name_of(square)}: {report(clue)}"
  treaders = sheet.treaders(square)
  if not treaders.is_empty() { text.add(" You have {phrases.titles(treaders)} here.") }
  for kind in Kind.all {
    marked = sheet.marks_on(square).filter(mark => mark.kind == kind)
    if not marked.is_empty() {
      text.add(" {kind.title}: {marked.map(it => "{it.visitor.title}").join(", ")}.")
    }
  }

  text
}

// The page leaves room for this. A sole that's being carried in still has its marks.
pub const longest = "C2: “The Wizard was here last. Look at this purple bog ooze!” You have the Aunt, the Yeti, the Goose and the Wizard here. Maybe: Postie. Must: Horse. Can’t: Wizard."

fn report(clue: Clue) -> Text {
  match clue {
    :trodden(0) => "“Never trodden on, thank goodness.”"
    :trodden(1) => "“Trodden on once, which was plenty.”"
    :trodden(count) => "“Trodden on {times(count)}. The indignity!”"
    :mud(last) => "“The {last.title} was here last. Look at this {last.mud}!”"
    :silent => "“I would rather not discuss it.”"
  }
}
