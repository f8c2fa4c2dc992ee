// Writes and reads the save behind the page's back.
import json
import test_tabs { BrowserTab }
import ../rules/cases { Case }
import ../rules/generator
import ../rules/helpers { mark, print_at, sheet_of }
import ../rules/mat { squares_where }
import ../rules/notebook { Notebook }
import ../rules/progress { Progress }
import ../rules/sheet { Mark, Sheet }
import ../rules/visitors { Visitor }

// Saves a case's progress, as another tab would.
fn store_progress(tab: BrowserTab, case: Case, progress: Progress) {
  var notebook = Notebook()
  notebook.bookmark(case)
  _ = notebook.record(case, Progress(), progress)
  tab.store(:local, "doormat", json.encode(notebook))
}

// Gives the first case this sheet.
pub fn store_sheet(tab: BrowserTab, sheet: Sheet) {
  var progress = Progress()
  progress.revise(sheet, generator.generate(Case {}))
  store_progress(tab, Case {}, progress)
}

pub fn store_solved(tab: BrowserTab, name: Str) {
  case = Case.parse(name) else panic("there's no such case")
  puzzle = generator.generate(case)
  var progress = Progress()
  progress.revise(sheet_of(puzzle.truth.prints), puzzle)
  for question in puzzle.questions() { progress.answer(question.earlier, puzzle) }
  store_progress(tab, case, progress)
}

pub fn right_sheet() -> Sheet { sheet_of(generator.generate(Case {}).truth.prints) }

pub fn saved_text(tab: BrowserTab) -> Text { tab.stored(:local, "doormat") else "" }

// What's saved of the case that was opened last.
pub fn saved_progress(tab: BrowserTab) -> Progress {
  saved = json.decode<Notebook>(saved_text(tab))
  saved.progress_in(saved.latest())
}

pub fn saved_sheet(tab: BrowserTab) -> Sheet { saved_progress(tab).sheet }

// These include the marks that are out of sight, and are in the order of their squares.
pub fn saved_marks(tab: BrowserTab) -> List<Mark> {
  sheet = saved_sheet(tab)
  squares_where(_ => true).flat_map(square => sheet.marks_on(square))
}

// Everyone is on C2, whose words are then about the longest that there are.
pub fn crowded_sheet() -> Sheet {
  var sheet = sheet_of([Visitor.postie, :aunt, :yeti].map(it => print_at(it, "C2", :door)))
  mark(edit sheet, :goose, :maybe, "C2")
  mark(edit sheet, :horse, :must, "C2")
  mark(edit sheet, :wizard, :cant, "C2")
  sheet
}

// This is in the form that the first published version saved.
pub const old_save = `
  {
    "progress": {
      "drizzle-1": {
        "sheet": {"prints": [], "marks": [{"square": 24, "visitor": "goose"}]},
        "answered": 0, "missed": [], "hints_taken": 0
      },
      "drizzle-2": {
        "sheet": {
          "prints": [
            ["postie", {"visitor": "postie", "pivot": 14, "facing": "door"}],
            ["aunt", {"visitor": "aunt", "pivot": 19, "facing": "right"}],
            ["yeti", {"visitor": "yeti", "pivot": 26, "facing": "street"}],
            ["goose", {"visitor": "goose", "pivot": 23, "facing": "left"}],
            ["horse", {"visitor": "horse", "pivot": 25, "facing": "street"}],
            ["wizard", {"visitor": "wizard", "pivot": 8, "facing": "door"}]
          ],
          "marks": []
        },
        "answered": 4, "missed": [1, 4], "hints_taken": 1
      }
    },
    "bookmarks": [{"weather": "drizzle", "number": 2}]
  }
  `
