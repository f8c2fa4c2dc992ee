// Writes and reads the save behind the page's back.
import json
import test_tabs { BrowserTab }
import ../rules/cases { Case }
import ../rules/generator
import ../rules/helpers { sheet_of }
import ../rules/notebook { Notebook }
import ../rules/progress { Progress }
import ../rules/sheet { Sheet }

// Saves a case's progress, as another tab would.
fn store_progress(tab: BrowserTab, case: Case, progress: Progress) {
  var notebook = Notebook()
  notebook.bookmark(case)
  _ = notebook.record(case, Progress(), progress)
  tab.store(:local, "doormat", json.encode(notebook))
}

// Gives the first case this sheet.
pub fn store_sheet(tab: BrowserTab, sheet: Sheet) {
  var progress = Progress()
  progress.revise(sheet, generator.generate(Case {}))
  store_progress(tab, Case {}, progress)
}

pub fn store_solved(tab: BrowserTab, name: Str) {
  case = Case.parse(name) else panic("there's no such case")
  puzzle = generator.generate(case)
  var progress = Progress()
  progress.revise(sheet_of(puzzle.truth.prints), puzzle)
  for question in puzzle.questions() { progress.answer(question.earlier, puzzle) }
  store_progress(tab, case, progress)
}

pub fn right_sheet() -> Sheet { sheet_of(generator.generate(Case {}).truth.prints) }

// What's saved of the case that was opened last.
pub fn progress_of(tab: BrowserTab) -> Progress {
  saved = json.decode<Notebook>(tab.stored(:local, "doormat") else "")
  saved.progress_in(saved.latest())
}
