fn save_with(entry: Str) -> Text {
  `{"progress":{"shower-1":{"hints_taken":1},ENTRY,"shower-3":{"answered":3}}}`.replace(
    "ENTRY",
    entry,
  )
}

fn keeps_showers(notebook: Notebook) -> Bool {
  notebook.progress_in(Case { weather: :shower, number: 1 }).hints_taken == 1
    and notebook.progress_in(Case { weather: :shower, number: 3 }).answered == 3
}

test "any cases that are damaged are lost, and all the others are kept whole" (
  played: Map<Case, (Progress, Bool)>,
) {
  var entries = List<Text>(), lost = List<Case?>()
  for case, (progress, is_damaged) in played {
    written = json.encode(progress)
    damaged =
      written.replace(`"marks":[`, `"marks":[{"square":35,"visitor":"aunt"},`).replace(",]", "]")
    entries.push("\"{case.name()}\":{if is_damaged { damaged } else { written }}")
    if is_damaged { lost.push(case) }
  }

  save = "\{\"progress\":\{{entries.join(",")}\}\}"
  found = read(save)
  expect found.loss == :cases(lost)
  expect read_sound(save) == if lost.is_empty() { some(found.notebook) } else { none }
  for case, (progress, is_damaged) in played {
    expect found.notebook.progress_in(case) == if is_damaged { Progress() } else { progress }
  }
}

test "a case is lost for any part that a player couldn't have saved" {
  damaged = each(
    `null`,
    `[]`,
    `{"answered":-1}`,
    `{"answered":1e999}`,
    `{"answered":1,"answered":2}`,
    `{"sheet":{"prints":null}}`,
    `{"sheet":{"prints":[["aunt",{"visitor":"postie","pivot":14,"facing":"door"}]]}}`,
    `{"sheet":{"marks":[{"square":3,"visitor":"aunt","kind":"might"}]}}`,
    `{"sheet":{"marks":[{"square":3,"visitor":"aunt","kind":null}]}}`,
    `{"sheet":{"marks":[{"square":3,"visitor":"aunt"},{"square":3,"visitor":"aunt","kind":"cant"}]}}`,
    `{"hinted_sheet":{"prints":[["postie",{"visitor":"postie","pivot":0,"facing":"door"}]]}}`,
    "\{\"missed\":{"[".repeat(500)}{"]".repeat(500)}\}",
  )

  save = save_with("\"drizzle-2\":{damaged}")
  expect read(save).loss == :cases([Case { number: 2 }]) and keeps_showers(read(save).notebook)
  expect read_sound(save) is none
}

test "progress under a name that's damaged is counted as lost" {
  save = save_with("\"{each("", "hail-1", "shower-02", "shower-1000", "shower-1")}\":\{\}")
  expect read(save).loss == :cases([none]) and keeps_showers(read(save).notebook)
  expect read_sound(save) is none
}

test "a field that an older build lacked, or a newer one added, isn't damage" {
  older = `{"sheet":{"prints":[],"marks":[]},"answered":1,"missed":[]}`
  newer = `{"sheet":{"prints":[],"marks":[],"x":0},"answered":1,"missed":[],"hints_taken":0,"y":0}`
  notebook = read_sound(save_with("\"drizzle-1\":{each(older, newer)}")) else panic("it's damaged")
  expect notebook.progress_in(Case {}).answered == 1
}

test "a newer build's field isn't damage beside marks, whether or not they have kinds" {
  mark = each(`{"square":3,"visitor":"aunt"}`, `{"square":3,"visitor":"aunt","kind":"must","x":0}`)
  newer = `{"sheet":{"prints":[],"marks":[MARK]},"answered":0,"missed":[],"hints_taken":0,"y":0}`
  notebook = read_sound(save_with("\"drizzle-1\":{newer.replace("MARK", mark)}"))
  expect notebook?.progress_in(Case {}).sheet.has_marks() == true
}

test "a save with no cases to be found in it is lost altogether" {
  save = each("", "[mud", "[]", "null", `{"progress":null}`, `{"progres":{}}`, `{"progress":{`)
  expect read(save).loss == :everything and read_sound(save) is none
}

test "a bookmark that can't be read costs no case, and no other bookmark" {
  with_bookmarks =
    save_with(`"drizzle-1":{}`).replace(`{"progress"`, `{"bookmarks":LIST,"progress"`)
  for (list, latest) in [
    (`[{"weather":"shower","number":3},{"weather":"hail","number":1}]`, "shower-3"),
    (`[0,{"weather":"downpour","number":7}]`, "downpour-7"),
    (`"mud"`, "drizzle-1"),
  ] {
    found = read(with_bookmarks.replace("LIST", list))
    expect found.loss == :cases([]) and keeps_showers(found.notebook)
    expect found.notebook.latest().name() == latest
  }
}
