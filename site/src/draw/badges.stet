// The clues. A count is a tag that's sewn to its square, and a color is a splat of mud. Each is
// drawn at the origin.
import browser
import math { tau }
import ../rules/story { Clue }
import ../rules/verdicts { Verdict }
import ../rules/visitors { Visitor }
import ./geometry { Point }
import ./mud
import ./pens { Pen, alarm, circle, cream, draw_at, fill, ink, stroke, stroke_path, write }

pub fn draw(pen: Pen, clue: Clue, verdict: Verdict) {
  match clue {
    // Clean squares are many, and are content from the start, so they keep quiet.
    :trodden(0) if verdict != :upset => return write(pen, "0", 0.0, 0.0, 30, "#7a5628")
    :trodden(times) => draw_tag(pen, times, verdict)
    :mud(last) => draw_splat(pen, last)
    :silent => return
  }

  match verdict {
    :content => draw_seal(pen, "#1f7a45", "M -4 0 l 3 3.5 l 5.5 -7")
    :upset => draw_seal(pen, alarm, "M -3.5 -3.5 l 7 7 m 0 -7 l -7 7")
    :waiting => {}
  }
}

fn draw_tag(pen: Pen, times: Int, verdict: Verdict) {
  pens.tile(pen, 40.0, 9.0)
  stroke(pen, "{ink}88", 3.0)
  fill(pen, if verdict == :upset { alarm } else { cream })
  write(pen, "{times}", 0.0, 0.0, 28, if verdict == :upset { cream } else { ink })
}

// The initial is for anyone who can't tell the colors apart.
fn draw_splat(pen: Pen, visitor: Visitor) {
  pen.begin_path()
  for step in 0..84 {
    angle = F64(step) * tau / 84.0
    radius = 23.0 + 2.6 * (7.0 * angle + F64(Int(visitor))).sin() + 1.2 * (3.0 * angle).cos()
    pen.line_to(radius * angle.cos(), radius * angle.sin())
  }

  pen.close_path()
  stroke(pen, cream, 6.0)
  fill(pen, mud.color_of(visitor))
  write(pen, visitor.initial, 0.0, 0.0, 25, "white")
}

fn draw_seal(pen: Pen, color: Str, sign: Str) {
  draw_at(pen, Point { x: 24.0, y: -12.0 }, () => {
    circle(pen, 0.0, 0.0, 9.5)
    stroke(pen, cream, 3.0)
    fill(pen, color)
    stroke_path(pen, sign, "white", 2.4)
  })
}
