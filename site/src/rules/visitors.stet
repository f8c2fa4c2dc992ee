// The six visitors, and the shapes of their soles.
import json { Json }

pub table Visitor | title: Str | initial: Str | footwear: Str   | mud: Str {
  postie          | "Postie"   | "P"          | "work boot"     | "red clay"
  aunt            | "Aunt"     | "A"          | "stiletto"      | "pink rose mulch"
  yeti            | "Yeti"     | "Y"          | "bare foot"     | "blue glacier silt"
  goose           | "Goose"    | "G"          | "webbed foot"   | "green pond slime"
  horse           | "Horse"    | "H"          | "horseshoe"     | "brown peat"
  wizard          | "Wizard"   | "W"          | "curly slipper" | "purple bog ooze"
}

Visitor is Json

pub const visitor_count = 6

pub type Reach = Int where -2 <= it <= 2

// A part of a sole, measured in squares from the part that the sole turns about.
pub data Offset { right: Reach, down: Reach }

// Each sole is drawn with its toe at the top, and turns about its "o".
const soles: List<List<Offset>> = [
  parse_sole("## o# #. ##"),
  parse_sole("# o . #"),
  parse_sole("## #o .#"),
  parse_sole("#o# .#."),
  parse_sole("#o# #.#"),
  parse_sole("## o. #."),
]

pub fn Visitor.sole(self) -> [Offset] { soles[Int(self)] }

// A drawing gives the rows from toe to heel, with a space between them.
fn parse_sole(drawing: Str) -> List<Offset> {
  rows = drawing.split(' ').list()
  pivot_row = rows.find_where(row => row.has('o')) else panic("a sole needs a pivot")
  pivot_column = rows[pivot_row].find('o') else panic("a sole needs a pivot")
  var parts = List<Offset>()
  for row, line in rows {
    for column, mark in line.bytes {
      if mark != '.' {
        parts.push(Offset { right: column - pivot_column, down: row - pivot_row })
      }
    }
  }

  parts
}
