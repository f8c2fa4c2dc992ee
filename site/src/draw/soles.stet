// The drawing of each sole. Its toe is at the top, a square is 100 units wide, and the origin is
// the center of the square that it turns about.
import browser
import math { tau }
import ../rules/prints { Print }
import ../rules/visitors { Visitor }
import ./geometry { Point, center_of, side }
import ./mud
import ./pens { Pen, draw_at, fill, stroke_path }

table outline_of(visitor: Visitor) -> Str {
  :postie => """
    M -42 -60 C -42 -122 0 -144 50 -144 C 108 -144 143 -118 143 -50 C 143 5 136 41 92 44
    C 56 46 42 62 42 100 C 42 138 55 157 90 157 H 124 Q 140 157 140 175 C 140 228 102 244 50 244
    C -4 244 -42 230 -42 180 Z
    """
  :aunt   => """
    M 0 -147 C 34 -122 45 -66 44 -12 C 43 26 26 45 0 45 C -26 45 -43 26 -44 -12
    C -45 -66 -34 -122 0 -147 Z
    M -39 165 Q 0 155 39 165 C 46 216 27 242 0 242 C -27 242 -46 216 -39 165 Z
    """
  :yeti   => """
    M -140 -62 C -154 -110 -142 -145 -115 -145 C -92 -145 -84 -124 -86 -98 C -88 -156 -42 -154 -47 -98
    C -48 -148 -8 -146 -14 -92 C -12 -136 24 -132 17 -84 C 24 -118 52 -106 44 -58 C 47 0 42 50 41 100
    C 40 132 22 145 0 145 C -26 145 -42 128 -41 96 C -40 60 -54 46 -88 43 C -134 38 -148 -8 -140 -62 Z
    """
  :goose  => """
    M 0 -46 Q 52 -12 143 -38 Q 146 28 70 46 Q 42 56 38 100 Q 32 144 0 144 Q -32 144 -38 100
    Q -42 56 -70 46 Q -146 28 -143 -38 Q -52 -12 0 -46 Z
    """
  :horse  => """
    M 0 -45 C 104 -45 144 -28 144 50 C 144 84 138 110 132 126 L 139 143 H 58 C 68 100 76 40 0 40
    C -76 40 -68 100 -58 143 H -139 L -132 126 C -138 110 -144 84 -144 50 C -144 -28 -104 -45 0 -45 Z
    """
  :wizard => """
    M -38 100 C -34 50 -46 10 -44 -50 C -42 -125 0 -145 80 -144 C 125 -144 145 -125 144 -98
    C 143 -70 122 -56 98 -56 C 74 -56 62 -70 60 -86 C 40 -84 45 -50 43 -20 C 41 20 33 55 38 100
    C 40 132 20 145 0 145 C -22 145 -40 130 -38 100 Z
    """
}

table tread_of(visitor: Visitor) -> Str {
  :postie => """
    M 0 -108 l 50 -20 l 50 20 M -24 -68 l 74 -30 l 74 30 M -26 -36 l 76 -30 l 76 30
    M -26 -4 l 76 -30 l 74 30 M -26 28 l 76 -30 l 56 23 M -24 62 h 48 M -24 138 h 48
    M -24 176 h 146 M -20 200 h 138 M 4 224 h 92
    """
  :aunt   => "M 0 -128 V -120 M -20 -62 l 20 -9 l 20 9 M -26 -46 l 26 -11 l 26 11 M -28 -30 l 28 -12 l 28 12"
  :yeti   => """
    M -130 -76 q 20 10 38 -4 M -78 -82 q 14 7 26 0 M -40 -80 q 10 7 21 2 M -8 -72 q 9 6 19 2
    M -118 -38 Q -50 -66 24 -40 M -62 -30 q 18 22 14 50 M -22 58 q 22 -10 44 0
    """
  :goose  => "M 0 120 V -32 M 0 66 Q 40 20 128 -24 M 0 66 Q -40 20 -128 -24"
  :horse  => """
    M -112 118 l -3 -12 M -116 62 v -14 M -104 6 l 8 -10 M -58 -16 l 14 -2 M 112 118 l 3 -12
    M 116 62 v -14 M 104 6 l -8 -10 M 58 -16 l -14 -2 M -84 70 C -84 0 84 0 84 70
    """
  :wizard => """
    M -22 -70 C -14 -122 40 -128 84 -128 C 140 -128 136 -72 100 -72 C 72 -72 72 -104 98 -102
    M 4 -58 v 20 m -10 -10 h 20 M -4 40 v 20 m -10 -10 h 20 M -16 126 q 16 10 32 0
    """
}

pub fn draw(pen: Pen, visitor: Visitor) {
  pen.fill_style = mud.color_of(visitor)
  pen.fill(Path2D(outline_of(visitor)))
  stroke_path(pen, tread_of(visitor), "#1c0e0548", 6.0)
  draw_outline(pen, visitor, "#1c0e0577", 2.5)
}

pub fn draw_outline(pen: Pen, visitor: Visitor, color: Str, width: F64) {
  stroke_path(pen, outline_of(visitor), color, width)
}

// Tints the whole of each square under the sole, so that there's no doubt which ones it covers.
pub fn draw_stain(pen: Pen, visitor: Visitor) {
  for part in visitor.sole() {
    draw_at(pen, Point { x: F64(part.right) * side, y: F64(part.down) * side }, () => {
      pens.tile(pen, side - 6.0, 10.0)
      fill(pen, "{mud.color_of(visitor)}44")
    })
  }
}

// Draws with the pen moved and turned to where this print is.
pub fn draw_as(pen: Pen, print: Print, draw_sole: fn()) {
  draw_at(pen, center_of(print.pivot), () => {
    pen.rotate(F64(Int(print.facing)) * tau / 4.0)
    draw_sole()
  })
}

// Fills a square canvas with a sole, and a dot on each square that it covers.
pub fn draw_portrait(pen: Pen, visitor: Visitor) {
  scale = F64(pen.canvas.width) / (4.0 * side * geometry.density)
  pen.scale(scale, scale)
  pen.translate(
    centering(visitor.sole().map(part => part.right)),
    centering(visitor.sole().map(part => part.down)),
  )
  draw_stain(pen, visitor)
  draw(pen, visitor)
  for part in visitor.sole() {
    pens.circle(pen, F64(part.right) * side, F64(part.down) * side, 11.0)
    fill(pen, pens.cream)
  }
}

// Where to put the pivot, along one axis, so that these offsets are in the middle of four squares.
fn centering(offsets: [Int]) -> F64 {
  (2.0 - F64((offsets.min() else 0) + (offsets.max() else 0)) / 2.0) * side
}
