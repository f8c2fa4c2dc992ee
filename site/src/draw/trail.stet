// The prints on the mat. Where they overlap, the one that came last is on top, and until the player
// has worked out which that is, the square is striped with each mud that it could be.
import browser
import random
import ../rules/layers
import ../rules/mat { Square }
import ../rules/order { Link }
import ../rules/prints { Print }
import ./geometry { center_of, side }
import ./mud
import ./pens { Pen }
import ./soles

const stripe_width = 12.5
const grit = flecks(1)
const bristle_tips = flecks(2)

pub fn draw(pen: Pen, prints: [Print], links: [Link]) {
  // A sole spills a little over its squares' edges, so each is drawn whole first.
  for print in prints { draw_print(pen, print) }
  for square in 0..mat.square_count {
    draw_layers(pen, layers.on_top(prints, links, square), square)
  }

  draw_grit(pen)
}

fn draw_layers(pen: Pen, on_top: [Print], square: Square) {
  pen.save()
  clip_to_square(pen, square)
  for print in on_top {
    soles.draw_as(pen, print, () => soles.draw_stain(pen, print.visitor))
  }

  for print in on_top {
    draw_spatter(pen, print, square)
    draw_print(pen, print)
  }

  if on_top.size > 1 { draw_striped(pen, on_top, square) }
  pen.restore()
}

// Most of these drops end up under the sole, and the rest show round its edge.
fn draw_spatter(pen: Pen, print: Print, square: Square) {
  var rng = random.stream(square, Int(print.visitor))
  center = center_of(square)
  for _ in 0..14 {
    (right, down) = (90.0 * rng.float() - 45.0, 90.0 * rng.float() - 45.0)
    pens.circle(pen, center.x + right, center.y + down, 1.5 + 3.5 * rng.float())
    pens.fill(pen, mud.color_of(print.visitor))
  }
}

// Roughens the mud with dark grit, and with the tips of the bristles that poke through it.
fn draw_grit(pen: Pen) {
  pen.save()
  pen.global_composite_operation = :source_atop
  pens.stroke_path(pen, grit, "#1c0e0530", 3.2)
  pens.stroke_path(pen, bristle_tips, "#f3dcaa66", 1.6)
  pen.restore()
}

// Short strokes all over the mat, as an SVG path.
fn flecks(seed: Int) -> Text {
  var rng = random.new(seed), path = ""
  for _ in 0..1300 {
    (x, y) = (rng.float() * geometry.width, rng.float() * geometry.height)
    path.add("M{x.to_fixed(0)} {y.to_fixed(0)}l{rng.between(-2, 2)} {rng.between(-2, 2)}")
  }

  path
}

pub fn draw_print(pen: Pen, print: Print) {
  soles.draw_as(pen, print, () => soles.draw(pen, print.visitor))
}

fn clip_to_square(pen: Pen, square: Square) {
  center = center_of(square)
  pen.begin_path()
  pen.rect(center.x - side / 2.0, center.y - side / 2.0, side, side)
  pen.clip()
}

fn draw_striped(pen: Pen, prints: [Print], square: Square) {
  for turn, print in prints {
    pen.save()
    pen.begin_path()
    for stripe in 0..16 {
      if stripe % prints.size == turn { add_stripe(pen, square, stripe) }
    }

    pen.clip()
    draw_print(pen, print)
    pen.restore()
  }
}

// The stripes slant, and are counted from the square's top left corner.
fn add_stripe(pen: Pen, square: Square, stripe: Int) {
  left = center_of(square).x - side / 2.0 + F64(stripe) * stripe_width
  top = center_of(square).y - side / 2.0
  pen.move_to(left, top)
  pen.line_to(left + stripe_width, top)
  pen.line_to(left + stripe_width - side, top + side)
  pen.line_to(left - side, top + side)
  pen.close_path()
}
