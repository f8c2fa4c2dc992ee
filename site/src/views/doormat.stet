// The mat itself, which is three canvases, one over another.
import browser
import ../draw/coir
import ../draw/geometry { density, height, width }
import ../state/gesture
import ./canvases { keep_painted }
import ./painter { draw_each_scene, splash_each_print }
import ./presses

fn steer(event: KeyEvent) {
  if event.alt or event.ctrl or event.meta { return }
  match event.key {
    "ArrowLeft" => gesture.step(-1, 0)
    "ArrowRight" => gesture.step(1, 0)
    "ArrowUp" => gesture.step(0, -1)
    "ArrowDown" => gesture.step(0, 1)
    "Enter" | " " => if not event.repeat { gesture.use_tool() }
    else => return
  }

  event.prevent_default()
}

pub view Doormat() {
  <div class="doormat">
    <canvas
      width={width * density}
      height={height * density}
      aria-hidden="true"
      on.mount={await keep_painted(element, pen => coir.draw(pen))}
    ></canvas>
    <canvas
      id="mat"
      width={width * density}
      height={height * density}
      tabindex="0"
      role="application"
      aria-label="The doormat. The arrow keys read its squares, and Enter stamps or marks one."
      on.keydown={steer(event)}
      on.mount={await keep_painted(element, pen => await draw_each_scene(pen))}
      on.pointerdown={presses.press_mat(event)}
      on.pointermove={presses.move_on_mat(event)}
      on.pointerup={presses.release_mat(event)}
      on.pointercancel={presses.release_mat(event, is_canceled: true)}
      on.pointerleave={presses.leave_mat(event)}
      on.contextmenu={event.prevent_default()}
    ></canvas>
    <canvas
      id="splashes"
      width={width * density}
      height={height * density}
      aria-hidden="true"
      on.mount={await keep_painted(element, pen => await splash_each_print(pen))}
    ></canvas>
  </div>
}
