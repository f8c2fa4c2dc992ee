// Colors and strokes that the other drawings share.
import browser
import math { tau }
import ./geometry { Point }

pub type Pen = CanvasRenderingContext2D

pub const ink = "#2b1d14"
pub const cream = "#fff6e2"
pub const alarm = "#d81e1e"

// Draws with the origin at this point, and then puts the pen back as it was.
pub fn draw_at(pen: Pen, point: Point, draw: fn()) {
  pen.save()
  pen.translate(point.x, point.y)
  draw()
  pen.restore()
}

pub fn circle(pen: Pen, x: F64, y: F64, radius: F64) {
  pen.begin_path()
  pen.arc(x, y, radius, 0, tau)
}

// A square with round corners, centered on the origin.
pub fn tile(pen: Pen, size: F64, corner: F64) {
  pen.begin_path()
  pen.round_rect(-size / 2.0, -size / 2.0, size, size, corner)
}

pub fn fill(pen: Pen, color: Str) {
  pen.fill_style = color
  pen.fill()
}

pub fn stroke(pen: Pen, color: Str, width: F64) {
  pen.stroke_style = color
  pen.line_width = width
  pen.stroke()
}

// The path is written as in SVG.
pub fn stroke_path(pen: Pen, path: Str, color: Str, width: F64) {
  pen.stroke_style = color
  pen.line_width = width
  pen.stroke(Path2D(path))
}

pub fn write(pen: Pen, text: Str, x: F64, y: F64, size: Int, color: Str) {
  pen.font = "bold {size}px 'Trebuchet MS', 'Liberation Sans', sans-serif"
  pen.fill_style = color
  pen.fill_text(text, x, y + F64(size) * 0.05)
}
