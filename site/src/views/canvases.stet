// Gives each canvas its pen, and sees it through a restart of the browser's graphics.
import browser
import ../draw/geometry
import ../draw/pens { Pen }

// Runs `paint`, which may go on for ever, and starts it afresh whenever the browser restarts its
// graphics, since that wipes the canvas and resets its pen. There's no other way to get a pen.
pub fn keep_painted(canvas: HTMLCanvasElement, paint: fn(Pen)) {
  loop {
    pen = pen_of(canvas) else return
    await race(
      () => {
        await paint(pen)
        await until false
      },
      () => { _ = await canvas.next_contextrestored() },
    )
  }
}

// Returns the canvas's pen, set to draw in the picture's units.
fn pen_of(canvas: HTMLCanvasElement) -> Pen? {
  pen = try canvas.get_context("2d")
  pen.scale(geometry.density, geometry.density)
  pen.line_cap = :round
  pen.line_join = :round
  pen.text_align = :center
  pen.text_baseline = :middle
  pen
}
