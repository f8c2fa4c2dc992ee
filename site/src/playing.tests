// Helpers for the page tests. Most of those play the first case, whose clues and answer are these:
//
//       A B C D E F G        A   B   C     D   E   F   G
//    1  H P 1 0 . 0 0     1  H   HP  P
//    2  0 P W G 0 0 0     2      HP  PW    G
//    3  H P W 2 1 1 Y     3  H   HP  GW    GW  W   Y   Y
//    4  0 1 1 . 1 1 1     4      P   P     G   Y   Y   Y
//    5  0 0 1 . 0 A 0     5          A     A       A
import json
import test_tabs { BrowserTab, css, open_blank_tab, open_tab, wait }
import ./rules/cases { Case }
import ./rules/generator
import ./rules/helpers { sheet_of }
import ./rules/mat as grid { name_of }
import ./rules/notebook { Notebook }
import ./rules/progress { Progress }
import ./rules/sheet { Sheet }
import ./rules/visitors { Visitor }

// No test needs smooth animation, and a low frame rate makes waiting much quicker.
pub fn open_game(address: Str = "/") -> BrowserTab {
  tab = open_tab(address)
  tab.set_frame_rate(10)
  tab
}

pub fn open_phone(case: Str, width: Int, height: Int) -> BrowserTab {
  tab = open_blank_tab()
  tab.add_touch_screen()
  tab.resize(width, height)
  tab.visit("/?case={case}")
  tab.set_frame_rate(10)
  tab
}

pub fn mat() -> Text { css("#mat") }

pub fn scroll_to_end(tab: BrowserTab) { tab.scroll_by(css(".panel"), 0.0, 5000.0) }

// Saves a case's progress, as another tab would.
fn store_progress(tab: BrowserTab, case: Case, progress: Progress) {
  var notebook = Notebook()
  notebook.bookmark(case)
  _ = notebook.record(case, Progress(), progress)
  tab.store(:local, "doormat", json.encode(notebook))
}

// Gives the first case this sheet.
pub fn store_sheet(tab: BrowserTab, sheet: Sheet) {
  var progress = Progress()
  progress.revise(sheet, generator.generate(Case {}))
  store_progress(tab, Case {}, progress)
}

pub fn store_solved(tab: BrowserTab, name: Str) {
  case = Case.parse(name) else panic("there's no such case")
  puzzle = generator.generate(case)
  var progress = Progress()
  progress.revise(sheet_of(puzzle.truth.prints), puzzle)
  for question in puzzle.questions() { progress.answer(question.earlier, puzzle) }
  store_progress(tab, case, progress)
}

pub fn right_sheet() -> Sheet { sheet_of(generator.generate(Case {}).truth.prints) }

pub fn card(title: Str) -> Text { css(".guest[aria-label={title}]") }

// Where a square such as "C2" is on the screen. The offsets are in hundredths of a square.
pub fn place_of(tab: BrowserTab, square: Str, right: F64 = 0.0, down: F64 = 0.0) -> (F64, F64) {
  scale = tab.bounding_box(mat()).width / 800.0
  x = 100.0 + 100.0 * F64(square[0] - 'A') + right
  y = 146.0 + 100.0 * F64(square[1] - '1') + down
  (x * scale, y * scale)
}

// Reads a pixel as a visitor's initial, "!" for the red of a complaint, "*" for the gold of a ring,
// "-" for a dash, "#" for a tag, "@" for ink, "." for the bare mat or a 0 that's printed on it, or
// else "?".
pub fn color_on(tab: BrowserTab, square: Str, right: F64, down: F64) -> Text {
  (x, y) = place_of(tab, square, right: right, down: down)
  color = tab.color_at(mat(), x, y)
  if color.a == 0 { return "." }
  if color.a < 255 { return "?" }
  match "{color.r.hex(2)}{color.g.hex(2)}{color.b.hex(2)}" {
    "c9552b" => "P"
    "d9569b" => "A"
    "2f94c9" => "Y"
    "4d9436" => "G"
    "6b4a33" => "H"
    "7450bd" => "W"
    "d81e1e" => "!"
    "ffd93d" => "*"
    "1b2a6b" => "-"
    "fff6e2" => "#"
    "2b1d14" => "@"
    "7a5628" => "."
    else => "?"
  }
}

fn each_square(look: fn(Str) -> Text) -> Text {
  columns = ["A", "B", "C", "D", "E", "F", "G"]
  List.filled_by(5, row => columns.map(column => look("{column}{row + 1}")).join("")).join(" ")
}

// Reads the same pixel of each square, a row at a time.
pub fn colors(tab: BrowserTab, right: F64, down: F64) -> Text {
  each_square(square => color_on(tab, square, right, down))
}

pub fn clue_colors(tab: BrowserTab) -> Text { colors(tab, -14.0, 4.0) }

// The mud just beside each square's clue.
pub fn mud_colors(tab: BrowserTab) -> Text {
  wait(1s)
  each_square(square => mud_on(tab, square))
}

// One pixel may fall on a line of the tread, so this tries a few.
pub fn mud_on(tab: BrowserTab, square: Str) -> Text {
  for (right, down) in [(-30.0, 0.0), (0.0, 31.0), (0.0, -31.0), (29.0, 10.0), (-22.0, 23.0)] {
    color = color_on(tab, square, right, down)
    if color is not "?" | "#" | "@" { return color }
  }

  "?"
}

pub const bare_mat = "....... ....... ....... ....... ......."

pub fn point(tab: BrowserTab, square: Str) {
  (x, y) = place_of(tab, square)
  tab.point_at(mat(), x, y)
}

// Presses the first of these squares, moves through the rest, and lets go.
pub fn drag(tab: BrowserTab, squares: Str) {
  for step, square in squares.split(' ').list() {
    point(tab, square)
    if step == 0 { tab.pointer_down() }
  }

  tab.pointer_up()
}

pub fn tap(tab: BrowserTab, square: Str) { drag(tab, square) }

pub fn touch(tab: BrowserTab, square: Str) {
  (x, y) = place_of(tab, square)
  tab.finger_down(mat(), x, y)
  tab.finger_up()
}

pub fn place(tab: BrowserTab, title: Str, square: Str, turns: Int = 0) {
  tab.click(title)
  for _ in 0..turns { tab.click("Turn") }
  tap(tab, square)
}

// Sweeps one kind of mark over these squares, with the pencil that's already in hand.
pub fn pencil(tab: BrowserTab, title: Str, kind: Str, squares: Str) {
  for button in [title, kind] { tab.click(button) }
  drag(tab, squares)
}

pub fn open_with_pencil(case: Str) -> BrowserTab {
  tab = open_game(address: "/?case={case}")
  tab.click("Pencil")
  tab
}

// Reads a mark's kind from its shape. A circle has its visitor's color along its foot, a cross has
// it at the corners, and a square has both. So may that visitor's own print, but it has no cream or
// ink.
pub fn mark_on(tab: BrowserTab, visitor: Visitor, square: Str) -> Str {
  (x, y) = (F64(Int(visitor) % 3 - 1) * 32.0, if Int(visitor) < 3 { -35.5 } else { 35.5 })
  foot = color_on(tab, square, x, y + 10.5) == visitor.initial
  corner = color_on(tab, square, x - 10.5, y - 10.5) == visitor.initial
  if not foot and not corner { return "" }
  edge = color_on(tab, square, if x > 0.0 { x - 13.1 } else { x + 13.1 }, y)
  if foot and corner and edge == "@" { return "Must" }

  // A clue's rim or a dashed frame could account for the cream on one side of the initial.
  if corner and [-8.0, 8.0].all(down => color_on(tab, square, x, y + down) == "#") {
    return "Can’t"
  }

  if foot and edge == "#" { "Maybe" } else { "" }
}

// All the marks that are drawn for a visitor, as in "Maybe B1 D1, Must C1".
pub fn marks_of(tab: BrowserTab, visitor: Visitor) -> Text {
  seen = square_names().map(square => (square, "{mark_on(tab, visitor, square)}"))
  var found = List<Text>()
  for kind in ["Maybe", "Must", "Can’t"] {
    squares = seen.filter(it => it.1 == kind).map(it => it.0)
    if not squares.is_empty() { found.push("{kind} {squares.join(" ")}") }
  }

  found.join(", ")
}

// Every mark that's drawn, as in "Yeti: Can’t A4; Goose: Maybe A4, Must D1".
pub fn all_marks(tab: BrowserTab) -> Text {
  Visitor.all
    .map(visitor => (visitor, marks_of(tab, visitor)))
    .filter(it => not it.1.is_empty())
    .map(it => "{it.0.title}: {it.1}")
    .join("; ")
}

fn square_names() -> List<Text> { List.filled_by(35, square => name_of(square)) }

pub fn place_all(tab: BrowserTab) {
  place(tab, "Aunt", "D5", turns: 3)
  place_all_but_aunt(tab)
}

pub fn place_all_but_aunt(tab: BrowserTab) {
  place(tab, "Postie", "B2")
  place(tab, "Yeti", "F4", turns: 1)
  place(tab, "Goose", "D3", turns: 1)
  place(tab, "Horse", "B2", turns: 1)
  place(tab, "Wizard", "D3", turns: 3)
}

pub fn answer_all(tab: BrowserTab) {
  for first in ["Horse", "Postie", "Goose", "Horse"] { tab.click(first) }
}

pub fn rings(tab: BrowserTab) -> Text {
  each_square(square => if color_on(tab, square, -39.0, 0.0) == "*" { "*" } else { "." })
}

pub fn red_frames(tab: BrowserTab) -> Text {
  each_square(square => if color_on(tab, square, 0.0, -45.5) == "!" { "!" } else { "." })
}

// The squares whose left edge has a dash and a gap, as in "B2 C5".
pub fn dashed(tab: BrowserTab) -> Text {
  square_names()
    .filter(square => {
      edge = color_on(tab, square, -46.0, -3.4) + color_on(tab, square, -46.0, 5.3)
      edge is "-#" | "#-"
    })
    .join(" ")
}

pub fn has_tick(tab: BrowserTab, square: Str) -> Bool {
  (x, y) = place_of(tab, square, right: 22.0, down: -18.0)
  color = tab.color_at(mat(), x, y)
  (color.r, color.g, color.b) == (0x1f, 0x7a, 0x45)
}

// What the cards say of their ways, in order.
pub fn ways(tab: BrowserTab) -> Text { tab.texts(css(".ways")).join(", ") }

// The chosen visitor and the tool, as in "Horse, Pencil".
pub fn in_hand(tab: BrowserTab) -> Text {
  tab.texts(css(".guest[aria-pressed=true] strong, [aria-label=Tool] [aria-pressed=true]"))
    .join(", ")
}

pub fn tally(tab: BrowserTab) -> Text { tab.texts(css(".tally")).join("") }

pub fn speech(tab: BrowserTab) -> Text { tab.texts(css(".speech")).join("") }

pub fn readout(tab: BrowserTab) -> Text { tab.texts(css(".readout")).join("") }

// What's saved of the case that was opened last.
pub fn progress_of(tab: BrowserTab) -> Progress {
  saved = json.decode<Notebook>(tab.stored(:local, "doormat") else "")
  saved.progress_in(saved.latest())
}
