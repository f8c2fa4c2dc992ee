// Helpers for the page tests. Most of those play the first case, whose clues and answer are these:
//
//       A B C D E F G        A   B   C     D   E   F   G
//    1  H P 1 0 . 0 0     1  H   HP  P
//    2  0 P W G 0 0 0     2      HP  PW    G
//    3  H P W 2 1 1 Y     3  H   HP  GW    GW  W   Y   Y
//    4  0 1 1 . 1 1 1     4      P   P     G   Y   Y   Y
//    5  0 0 1 . 0 A 0     5          A     A       A
import test_tabs { BrowserTab, css }

pub fn mat() -> Text { css("#mat") }

// Where a square such as "C2" is on the screen. The offsets are in hundredths of a square.
pub fn place_of(tab: BrowserTab, square: Str, right: F64 = 0.0, down: F64 = 0.0) -> (F64, F64) {
  scale = tab.bounding_box(mat()).width / 800.0
  x = 100.0 + 100.0 * F64(square[0] - 'A') + right
  y = 146.0 + 100.0 * F64(square[1] - '1') + down
  (x * scale, y * scale)
}

// Reads a pixel as a visitor's initial, "!" for the red of a complaint, "#" for a tag, or else ".".
pub fn color_on(tab: BrowserTab, square: Str, right: F64, down: F64) -> Text {
  (x, y) = place_of(tab, square, right: right, down: down)
  color = tab.color_at(mat(), x, y)
  if color.a < 255 { return "." }
  match "{color.r.hex(2)}{color.g.hex(2)}{color.b.hex(2)}" {
    "c9552b" => "P"
    "d9569b" => "A"
    "2f94c9" => "Y"
    "4d9436" => "G"
    "6b4a33" => "H"
    "7450bd" => "W"
    "d81e1e" => "!"
    "fff6e2" => "#"
    else => "."
  }
}

// Reads the same pixel of each square, a row at a time.
pub fn colors(tab: BrowserTab, right: F64, down: F64) -> Text {
  List
    .filled_by(5, row => {
      ["A", "B", "C", "D", "E", "F", "G"]
        .map(column => color_on(tab, "{column}{row + 1}", right, down))
        .join("")
    })
    .join(" ")
}

pub fn clue_colors(tab: BrowserTab) -> Text { colors(tab, 0.0, 15.0) }
