// Reads back what's drawn on the mat, from its canvas.
import test_tabs { BrowserTab, wait }
import ../rules/mat as grid { name_of }
import ../rules/visitors { Visitor }
import ./places { mat, place_of }

// Reads a pixel as a visitor's initial, "!" for the red of a complaint, "*" for the gold of a ring,
// "-" for a dash, "#" for a tag, "@" for ink, "." for the bare mat or a 0 that's printed on it, or
// else "?".
pub fn color_on(tab: BrowserTab, square: Str, right: F64, down: F64) -> Text {
  (x, y) = place_of(tab, square, right: right, down: down)
  color = tab.color_at(mat(), x, y)
  if color.a == 0 { return "." }
  if color.a < 255 { return "?" }
  match "{color.r.hex(2)}{color.g.hex(2)}{color.b.hex(2)}" {
    "c9552b" => "P"
    "d9569b" => "A"
    "2f94c9" => "Y"
    "4d9436" => "G"
    "6b4a33" => "H"
    "7450bd" => "W"
    "d81e1e" => "!"
    "ffd93d" => "*"
    "1b2a6b" => "-"
    "fff6e2" => "#"
    "2b1d14" => "@"
    "7a5628" => "."
    else => "?"
  }
}

fn each_square(look: fn(Str) -> Text) -> Text {
  columns = ["A", "B", "C", "D", "E", "F", "G"]
  List.filled_by(5, row => columns.map(column => look("{column}{row + 1}")).join("")).join(" ")
}

fn square_names() -> List<Text> { List.filled_by(35, square => name_of(square)) }

// Reads the same pixel of each square, a row at a time.
pub fn colors(tab: BrowserTab, right: F64, down: F64) -> Text {
  each_square(square => color_on(tab, square, right, down))
}

pub fn clue_colors(tab: BrowserTab) -> Text { colors(tab, -14.0, 4.0) }

// The mud just beside each square's clue.
pub fn mud_colors(tab: BrowserTab) -> Text {
  wait(1s)
  each_square(square => mud_on(tab, square))
}

// One pixel may fall on a line of the tread, so this tries a few.
pub fn mud_on(tab: BrowserTab, square: Str) -> Text {
  for (right, down) in [(-30.0, 0.0), (0.0, 31.0), (0.0, -31.0), (29.0, 10.0), (-22.0, 23.0)] {
    color = color_on(tab, square, right, down)
    if color is not "?" | "#" | "@" { return color }
  }

  "?"
}

pub const bare_mat = "....... ....... ....... ....... ......."

pub fn rings(tab: BrowserTab) -> Text {
  each_square(square => if color_on(tab, square, -39.0, 0.0) == "*" { "*" } else { "." })
}

pub fn red_frames(tab: BrowserTab) -> Text {
  each_square(square => if color_on(tab, square, 0.0, -45.5) == "!" { "!" } else { "." })
}

// The squares whose left edge has a dash and a gap, as in "B2 C5".
pub fn dashed(tab: BrowserTab) -> Text {
  square_names()
    .filter(square => {
      edge = color_on(tab, square, -46.0, -3.4) + color_on(tab, square, -46.0, 5.3)
      edge is "-#" | "#-"
    })
    .join(" ")
}

pub fn has_tick(tab: BrowserTab, square: Str) -> Bool {
  (x, y) = place_of(tab, square, right: 22.0, down: -18.0)
  color = tab.color_at(mat(), x, y)
  (color.r, color.g, color.b) == (0x1f, 0x7a, 0x45)
}

// Reads a mark's kind from its shape. A circle has its visitor's color along its foot, a cross has
// it at the corners, and a square has both. So may that visitor's own print, but it has no cream or
// ink.
pub fn mark_on(tab: BrowserTab, visitor: Visitor, square: Str) -> Str {
  (x, y) = (F64(Int(visitor) % 3 - 1) * 32.0, if Int(visitor) < 3 { -35.5 } else { 35.5 })
  foot = color_on(tab, square, x, y + 10.5) == visitor.initial
  corner = color_on(tab, square, x - 10.5, y - 10.5) == visitor.initial
  if not foot and not corner { return "" }
  edge = color_on(tab, square, if x > 0.0 { x - 13.1 } else { x + 13.1 }, y)
  if foot and corner and edge == "@" { return "Must" }

  // A clue's rim or a dashed frame could account for the cream on one side of the initial.
  if corner and [-8.0, 8.0].all(down => color_on(tab, square, x, y + down) == "#") {
    return "Can’t"
  }

  if foot and edge == "#" { "Maybe" } else { "" }
}

// All the marks that are drawn for a visitor, as in "Maybe B1 D1, Must C1".
pub fn marks_of(tab: BrowserTab, visitor: Visitor) -> Text {
  seen = square_names().map(square => (square, "{mark_on(tab, visitor, square)}"))
  var found = List<Text>()
  for kind in ["Maybe", "Must", "Can’t"] {
    squares = seen.filter(it => it.1 == kind).map(it => it.0)
    if not squares.is_empty() { found.push("{kind} {squares.join(" ")}") }
  }

  found.join(", ")
}

pub fn drawn_mark_count(tab: BrowserTab) -> Int {
  Visitor.all.sum(visitor => square_names().count(square => mark_on(tab, visitor, square) != ""))
}

// Every mark that's drawn, as in "Yeti: Can’t A4; Goose: Maybe A4, Must D1".
pub fn all_marks(tab: BrowserTab) -> Text {
  Visitor.all
    .map(visitor => (visitor, marks_of(tab, visitor)))
    .filter(it => not it.1.is_empty())
    .map(it => "{it.0.title}: {it.1}")
    .join("; ")
}
