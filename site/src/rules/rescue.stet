// Reads a save one case at a time, so that damage to one costs no other.
import json { Node }
import ./cases { Case }
import ./notebook { Notebook }
import ./progress { Progress }

// A lost case is none if it was its name that was damaged.
pub type Loss = cases(List<Case?>) | everything

pub data Rescue { notebook: Notebook, loss: Loss }

// Returns none if any part of the save is damaged.
pub fn read_sound(save: Str) -> Notebook? {
  notebook = try json.try_decode<Notebook>(save)

  // That alone would pass over progress that's under a damaged name.
  if read(save).loss == :cases([]) { notebook } else { none }
}

pub fn read(save: Str) -> Rescue {
  total_loss = Rescue { notebook: Notebook(), loss: :everything }

  // A name that's repeated, or nested too deeply, spoils only the case that it's in.
  options = json.Options { allow_duplicates: true, keep_deeper_raw: true }
  document = json.parse_with(save, options) catch _ { return total_loss }
  members = document.at("progress").as_object() else return total_loss
  (kept, lost) = sort_out(members.map(it => Entry {
    case: read_name(it.name),
    progress: read_progress(it.value),
  }))

  var notebook = Notebook.holding(kept)
  for item in document.at("bookmarks").as_list() else json.no_items {
    if json.try_decode<Case>(item.json()) is some(case) { notebook.bookmark(case) }
  }

  if document.at("notice").as_text() is some(text) { notebook.add_notice(text) }
  Rescue { notebook, loss: :cases(lost) }
}

// One case of a save. A part that can't be read is none.
data Entry { case: Case?, progress: Progress? }

// Progress is only ever looked up by a case's exact name.
fn read_name(name: Str) -> Case? {
  case = try Case.parse(name)
  if case.name() == name { case } else { none }
}

// A field that isn't known may be a newer build's. But if another is missing, it's that one with
// its name damaged, and taking the default would lose it in silence.
fn read_progress(saved: Node) -> Progress? {
  sheets = [saved.at("sheet"), saved.get("hinted_sheet") else saved.at("sheet")]
  is_complete = ["answered", "missed", "hints_taken"].all(field => saved.at(field).has_value())
    and sheets.all(sheet => sheet.at("prints").has_value() and sheet.at("marks").has_value())
    and sheets.all(sheet => (sheet.at("marks").as_list() else json.no_items).all(is_whole_mark))

  saved.decode_strict<Progress>(ignores_unknown_names: is_complete) catch _ { return none }
}

// A mark from before there were kinds has just its square and its visitor.
fn is_whole_mark(mark: Node) -> Bool {
  mark.at("kind").has_value() or mark.as_object()?.list().size == 2
}

// Gives the progress to keep, by its case's name, and the cases that are lost.
fn sort_out(entries: [Entry]) -> (Map<Text, Progress>, List<Case?>) {
  // Whatever has happened to the other entries, one that can be read is kept whole. Only an earlier
  // one with the same name can take its place.
  claim every at, entry in entries {
    if entry.case is some(case)
        and entry.progress is some(progress)
        and every other in entries[..at] { other.case?.name() != case.name() } {
      identical(result.0.get(case.name()), some(progress))
    }
  }

  // Nothing is kept but what was read, and nothing is dropped in silence.
  claim every name, progress in result.0 {
    any entry in entries {
      entry.case?.name() == name and identical(entry.progress, some(progress))
    }
  }

  claim result.0.size + result.1.size == entries.size
  claim every case: Case {
    result.1.has(case) == any entry in entries { entry.case == case and entry.progress is none }
  }

  var kept = Map<Text, Progress>(), lost = List<Case?>()
  for entry in entries {
    if entry.case is some(case) and entry.progress is some(progress) {
      // A name that comes twice was once another case's.
      if kept.has(case.name()) { lost.push(none) } else { kept[case.name()] = progress }
    } else {
      lost.push(entry.case)
    }
  }

  (kept, lost)
}
