// Draws everything that lies on the mat.
import browser
import ../rules/mat { Square }
import ../rules/order { Link }
import ../rules/prints { Print }
import ../rules/sheet { Mark }
import ../rules/story { Clues }
import ../rules/verdicts { Verdict }
import ./badges
import ./face { Mood }
import ./geometry { center_of, side }
import ./marks
import ./pens { Pen, draw_at, stroke }
import ./soles
import ./trail

pub data Scene {
  clues: Clues,
  verdicts: List<Verdict>,
  // The squares that object to the pencil marks.
  dashed: List<Square> = [],
  prints: List<Print>,
  // The pencil marks on each square.
  marks: List<List<Mark>> = List.filled(mat.square_count, []),
  links: List<Link> = [],
  // These prints are outlined, so that their whole shapes show through the others.
  outlined: List<Print> = [],
  // A faint print shows where a press would put the chosen sole.
  preview: Print? = none,
  cursor: Square? = none,
  // The squares that the mat is pointing out.
  ringed: List<Square> = [],
  mood: Mood,
}

pub fn draw(pen: Pen, scene: Scene) {
  pen.clear_rect(0, 0, geometry.width, geometry.height)
  trail.draw(pen, scene.prints, scene.links)
  for print in scene.outlined { draw_outline(pen, print) }
  if scene.preview is some(print) { draw_preview(pen, print) }
  for square in 0..mat.square_count {
    draw_at(pen, center_of(square), () => draw_square(pen, scene, square))
  }

  face.draw(pen, scene.mood, scene.cursor.map(square => center_of(square)))
}

fn draw_square(pen: Pen, scene: Scene, square: Square) {
  if scene.cursor == square { draw_frame(pen, side - 2.0, pens.ink, 3.0) }
  if scene.verdicts[square] == :upset { draw_frame(pen, side - 9.0, pens.alarm, 5.0) }
  if scene.dashed.has(square) { draw_dashes(pen) }
  if scene.ringed.has(square) {
    // This goes inside the red frame, since a square may have both.
    draw_frame(pen, side - 22.0, pens.ink, 8.0)
    draw_frame(pen, side - 22.0, "#ffd93d", 5.0)
  }

  badges.draw(pen, scene.clues[square], scene.verdicts[square])
  for mark in scene.marks[square] {
    draw_at(pen, marks.place_for(mark.visitor), () => marks.draw(pen, mark.visitor, mark.kind))
  }
}

fn draw_frame(pen: Pen, size: F64, color: Str, width: F64) {
  pens.tile(pen, size, 9.0)
  stroke(pen, color, width)
}

// This takes the red frame's place, since no square has both. The cream keeps it clear on any mud.
fn draw_dashes(pen: Pen) {
  draw_frame(pen, side - 9.0, pens.cream, 6.0)
  pen.save()
  pen.line_cap = :butt

  // Twenty of these go once round.
  pen.set_line_dash([10.0, 7.43])
  draw_frame(pen, side - 9.0, "#1b2a6b", 6.0)
  pen.restore()
}

fn draw_outline(pen: Pen, print: Print) {
  soles.draw_as(pen, print, () => soles.draw_outline(pen, print.visitor, "white", 3.5))
}

fn draw_preview(pen: Pen, print: Print) {
  pen.save()
  pen.global_alpha = 0.55
  trail.draw_print(pen, print)
  draw_outline(pen, print)
  pen.restore()
}
