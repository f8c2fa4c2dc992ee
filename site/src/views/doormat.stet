import browser
import ../draw/coir
import ../draw/geometry { density, height, width }
import ../draw/pens
import ../draw/picture
import ../state/scene

pub view Doormat() {
  <div class="doormat">
    <canvas
      width={width * density}
      height={height * density}
      aria-hidden="true"
      on.mount={coir.draw(element)}
    ></canvas>
    <canvas
      id="mat"
      width={width * density}
      height={height * density}
      aria-label="The doormat"
      on.mount={await keep_drawn(element)}
    ></canvas>
  </div>
}

fn keep_drawn(canvas: HTMLCanvasElement) {
  pen = pens.pen_of(canvas) else return
  loop {
    shown = copy scene.current
    picture.draw(pen, shown)
    await until scene.current != shown
  }
}
