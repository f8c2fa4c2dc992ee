// The case that's open, and the player's progress with it.
import ../rules/cases { Case }
import ../rules/generator
import ../rules/progress { Progress }
import ../rules/sheet { Sheet }

pub live puzzle = generator.generate(Case {})
pub var progress = Progress()
pub live stage = @progress.stage(@puzzle)

pub fn revise(sheet: Sheet) { @progress.revise(sheet, @puzzle) }
