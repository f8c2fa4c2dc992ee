// The pencil marks. Each is drawn at the origin.
import browser
import ../rules/sheet { Kind }
import ../rules/visitors { Visitor }
import ./geometry { Point }
import ./mud
import ./pens { Pen, circle, cream, fill, ink, stroke, stroke_path, write }

// Each visitor's mark has its own place in a square, laid out as their cards are.
pub fn place_for(visitor: Visitor) -> Point {
  Point { x: F64(Int(visitor) % 3 - 1) * 32.0, y: if Int(visitor) < 3 { -35.5 } else { 35.5 } }
}

// A Maybe is round, a Must is square and a Can't is a cross. A phone gives each only a dozen
// pixels, so they're edged and filled differently too.
pub fn draw(pen: Pen, visitor: Visitor, kind: Kind) {
  color = mud.color_of(visitor)
  match kind {
    :maybe => {
      circle(pen, 0.0, 0.0, 12.5)
      stroke(pen, cream, 2.5)
      fill(pen, color)
    }
    :must => {
      pens.tile(pen, 24.0, 0.0)
      stroke(pen, ink, 5.0)
      fill(pen, color)
    }
    :cant => {
      cross = "M -10 -9.5 L 10 9.5 M 10 -9.5 L -10 9.5"
      stroke_path(pen, cross, cream, 9.5)
      stroke_path(pen, cross, color, 7.0)
      circle(pen, 0.0, 0.0, 9.0)
      fill(pen, cream)
    }
  }

  write(pen, visitor.initial, 0.0, 0.0, 19, if kind == :cant { ink } else { "white" })
}
