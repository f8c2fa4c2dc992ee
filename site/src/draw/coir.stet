// The bare mat. It has thousands of bristles, so it's drawn once, on a canvas of its own.
import browser
import math { tau }
import random
import ../rules/mat
import ./geometry { center_of, grid_height, grid_left, grid_top, grid_width, height, side, width }
import ./pens { Pen, draw_at, fill, stroke, write }

const border_color = "#3a2a1f"
const thread_color = "#d9b77c"
const bristle_colors: List<Text> = ["#b98f5266", "#f3dcaa88", "#a87c4344", "#e8c98f99"]

pub fn draw(pen: Pen) {
  draw_border(pen)
  draw_weave(pen)
  draw_bristles(pen)
  draw_lettering(pen)
}

fn draw_border(pen: Pen) {
  pen.begin_path()
  pen.round_rect(2, 10, width - 4.0, height - 10.0, 34.0)
  fill(pen, "#1c130d")
  pen.begin_path()
  pen.round_rect(2, 2, width - 4.0, height - 10.0, 34.0)
  fill(pen, border_color)

  pen.begin_path()
  pen.round_rect(11, 11, width - 22.0, height - 28.0, 26.0)
  pen.save()
  pen.set_line_dash([7, 8])
  stroke(pen, "{thread_color}66", 2.0)
  pen.restore()
}

fn draw_weave(pen: Pen) {
  for square in 0..mat.square_count {
    draw_at(pen, center_of(square), () => {
      pens.tile(pen, side, 0.0)
      fill(pen, if square % 2 == 0 { "#dfbf87" } else { "#d3ae72" })
      stroke(pen, "#94703f", 2.0)
    })
  }
}

fn draw_bristles(pen: Pen) {
  var rng = random.new(1)
  for color in bristle_colors {
    pen.begin_path()
    for _ in 0..2200 {
      x = grid_left + rng.float() * grid_width
      y = grid_top + rng.float() * grid_height
      angle = rng.float() * tau
      pen.move_to(x, y)
      pen.line_to(x + 7.0 * angle.cos(), y + 7.0 * angle.sin())
    }

    stroke(pen, color, 1.1)
  }
}

fn draw_lettering(pen: Pen) {
  for column, name in mat.column_names {
    write(pen, name, center_of(column).x, grid_top + grid_height + 21.0, 19, thread_color)
  }

  for row in 0..mat.rows {
    write(pen, "{row + 1}", grid_left - 20.0, center_of(row * mat.columns).y, 19, thread_color)
  }

  pen.font = "bold 27px Georgia, 'DejaVu Serif', serif"
  pen.fill_text("KINDLY WIPE", 185, 56)
  pen.fill_text("YOUR FEET", width - 185.0, 56)
}
