// The case that's open, and the player's progress with it.
import extra/undo { History }
import ../rules/cases { Case }
import ../rules/generator
import ../rules/progress { Progress }
import ../rules/sheet { Sheet }
import ../rules/visitors { Visitor }

pub live puzzle = generator.generate(Case {})
pub var progress = Progress()
pub live stage = @progress.stage(@puzzle)

var history = History<Sheet>.new()

pub live can_undo = @stage is :placing and @history.can_undo()
pub live can_redo = @stage is :placing and @history.can_redo()

pub fn revise(sheet: Sheet) {
  if sheet == @progress.sheet { return }
  @history.record(@progress.sheet)
  set_sheet(sheet)
}

pub fn step_back() {
  var sheet = copy @progress.sheet
  if @history.undo(edit sheet) { set_sheet(sheet) }
}

pub fn step_forward() {
  var sheet = copy @progress.sheet
  if @history.redo(edit sheet) { set_sheet(sheet) }
}

fn set_sheet(sheet: Sheet) { @progress.revise(sheet, @puzzle) }

pub fn answer(first: Visitor) { @progress.answer(first, @puzzle) }
