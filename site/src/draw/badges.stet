// The clues. A count is a tag that's sewn to its square, and a color is a splat of mud. Each is
// drawn at the origin.
import browser
import math { tau }
import ../rules/sheet { Kind }
import ../rules/story { Clue }
import ../rules/verdicts { Verdict }
import ../rules/visitors { Visitor }
import ./geometry { Point }
import ./mud
import ./pens { Pen, alarm, circle, cream, draw_at, fill, ink, stroke, stroke_path, write }

pub fn draw(pen: Pen, clue: Clue, verdict: Verdict) {
  match clue {
    // Clean squares are many, and are content from the start, so they keep quiet.
    :trodden(0) if verdict != :upset => return write(pen, "0", 0.0, 0.0, 30, "#7a5628")
    :trodden(times) => draw_tag(pen, times, verdict)
    :mud(last) => draw_splat(pen, last)
    :silent => return
  }

  match verdict {
    :content => draw_seal(pen, "#1f7a45", "M -4 0 l 3 3.5 l 5.5 -7")
    :upset => draw_seal(pen, alarm, "M -3.5 -3.5 l 7 7 m 0 -7 l -7 7")
    :waiting => {}
  }
}

fn draw_tag(pen: Pen, times: Int, verdict: Verdict) {
  pens.tile(pen, 40.0, 9.0)
  stroke(pen, "{ink}88", 3.0)
  fill(pen, if verdict == :upset { alarm } else { cream })
  write(pen, "{times}", 0.0, 0.0, 28, if verdict == :upset { cream } else { ink })
}

// The initial is for anyone who can't tell the colors apart.
fn draw_splat(pen: Pen, visitor: Visitor) {
  pen.begin_path()
  for step in 0..84 {
    angle = F64(step) * tau / 84.0
    radius = 23.0 + 2.6 * (7.0 * angle + F64(Int(visitor))).sin() + 1.2 * (3.0 * angle).cos()
    pen.line_to(radius * angle.cos(), radius * angle.sin())
  }

  pen.close_path()
  stroke(pen, cream, 6.0)
  fill(pen, mud.color_of(visitor))
  write(pen, visitor.initial, 0.0, 0.0, 25, "white")
}

fn draw_seal(pen: Pen, color: Str, sign: Str) {
  draw_at(pen, Point { x: 24.0, y: -12.0 }, () => {
    circle(pen, 0.0, 0.0, 9.5)
    stroke(pen, cream, 3.0)
    fill(pen, color)
    stroke_path(pen, sign, "white", 2.4)
  })
}

// Each visitor's pencil mark has its own place in a square, laid out as their cards are.
pub fn place_for(visitor: Visitor) -> Point {
  Point { x: F64(Int(visitor) % 3 - 1) * 32.0, y: if Int(visitor) < 3 { -35.5 } else { 35.5 } }
}

// A Maybe is round, a Must is square and a Can't is a cross. A phone gives each only a dozen
// pixels, so they're edged and filled differently too.
pub fn draw_mark(pen: Pen, visitor: Visitor, kind: Kind) {
  color = mud.color_of(visitor)
  match kind {
    :maybe => {
      circle(pen, 0.0, 0.0, 12.5)
      stroke(pen, cream, 2.5)
      fill(pen, color)
    }
    :must => {
      pens.tile(pen, 24.0, 0.0)
      stroke(pen, ink, 5.0)
      fill(pen, color)
    }
    :cant => {
      cross = "M -10 -9.5 L 10 9.5 M 10 -9.5 L -10 9.5"
      stroke_path(pen, cross, cream, 9.5)
      stroke_path(pen, cross, color, 7.0)
      circle(pen, 0.0, 0.0, 9.0)
      fill(pen, cream)
    }
  }

  write(pen, visitor.initial, 0.0, 0.0, 19, if kind == :cant { ink } else { "white" })
}
