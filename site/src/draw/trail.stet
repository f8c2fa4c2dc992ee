// The prints on the mat. Where they overlap, the one that came last is on top, and until the player
// has worked out which that is, the square is striped with each mud that it could be.
import browser
import ../rules/mat { Square }
import ../rules/order { Link }
import ../rules/prints { Print }
import ./geometry { center_of, side }
import ./pens { Pen }
import ./soles

const stripe_width = 12.5

pub fn draw(pen: Pen, prints: [Print], links: [Link]) {
  for square in 0..mat.square_count {
    here = prints.filter(print => print.covers(square))
    last = order.could_be_last(links, here.map(print => print.visitor))
    on_top = here.filter(print => last.has(print.visitor))
    pen.save()
    clip_to_square(pen, square)
    for print in on_top {
      soles.draw_as(pen, print, () => soles.draw_stain(pen, print.visitor))
    }

    for print in here.sorted_by(it => last.has(it.visitor)) { draw_print(pen, print) }
    if on_top.size > 1 { draw_striped(pen, on_top, square) }
    pen.restore()
  }
}

pub fn draw_print(pen: Pen, print: Print) {
  soles.draw_as(pen, print, () => soles.draw(pen, print.visitor))
}

fn clip_to_square(pen: Pen, square: Square) {
  center = center_of(square)
  pen.begin_path()
  pen.rect(center.x - side / 2.0, center.y - side / 2.0, side, side)
  pen.clip()
}

fn draw_striped(pen: Pen, prints: [Print], square: Square) {
  for turn, print in prints {
    pen.save()
    pen.begin_path()
    for stripe in 0..16 {
      if stripe % prints.size == turn { add_stripe(pen, square, stripe) }
    }

    pen.clip()
    draw_print(pen, print)
    pen.restore()
  }
}

// The stripes slant, and are counted from the square's top left corner.
fn add_stripe(pen: Pen, square: Square, stripe: Int) {
  left = center_of(square).x - side / 2.0 + F64(stripe) * stripe_width
  top = center_of(square).y - side / 2.0
  pen.move_to(left, top)
  pen.line_to(left + stripe_width, top)
  pen.line_to(left + stripe_width - side, top + side)
  pen.line_to(left - side, top + side)
  pen.close_path()
}
