// The doormat's face, on its top border.
import browser
import math { tau }
import ./geometry { Point }
import ./pens { Pen, circle, cream, draw_at, fill, ink, stroke, stroke_path }

// The brow is the right-hand one, measured from its eye. The lid is how far down the eye is shut.
pub table Mood | brow: Str                  | lid: F64 | mouth: Str {
  haughty      | "M -16 -17 Q 2 -27 19 -18" | -7.0     | "M -12 31 Q 0 26 12 31"
  cross        | "M -19 -13 L 18 -27"       | -11.0    | "M -15 33 l 7 -6 l 8 5 l 8 -5 l 7 6"
  curious      | "M -15 -28 Q 2 -37 17 -26" | -20.0    | "M -4 30 a 4 4 0 1 0 0 -0.1"
  pleased      | "M -16 -24 Q 2 -34 19 -22" | -15.0    | "M -17 25 Q 0 40 17 25"
}

const center = Point { x: geometry.width / 2.0, y: 52.0 }
const eye_distance = 30.0
const brass = "#e2b44e"

// The eyes follow `gaze`, or look at the player if there's none.
pub fn draw(pen: Pen, mood: Mood, gaze: Point?) {
  target = gaze else center
  (dx, dy) = (target.x - center.x, target.y - center.y)
  reach = 8.0 / max((dx * dx + dy * dy).sqrt(), 8.0)
  draw_at(pen, center, () => {
    for side in [-1.0, 1.0] {
      draw_at(pen, Point { x: side * eye_distance, y: 0.0 }, () => {
        draw_eye(pen, mood, Point { x: dx * reach, y: dy * reach })
        pen.scale(side, 1)
        stroke_path(pen, mood.brow, "#d9b77c", 5.0)
      })
    }

    stroke_path(pen, mood.mouth, "#d9b77c", 4.0)
    draw_monocle(pen)
  })
}

fn draw_eye(pen: Pen, mood: Mood, pupil: Point) {
  pen.save()
  pen.begin_path()
  pen.rect(-20, mood.lid, 40, 40)
  pen.clip()
  pen.begin_path()
  pen.ellipse(0, 0, 18, 17, 0, 0, tau)
  fill(pen, cream)
  circle(pen, pupil.x, pupil.y, 7.5)
  fill(pen, ink)
  pen.restore()
}

fn draw_monocle(pen: Pen) {
  circle(pen, eye_distance, 1.0, 22.0)
  stroke(pen, brass, 3.0)
  stroke_path(pen, "M 51 9 Q 56 36 70 32 T 82 14", brass, 1.5)
}
