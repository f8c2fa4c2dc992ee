import browser
import ../draw/coir
import ../draw/geometry { Point, density, height, width }
import ../draw/pens { keep_painted }
import ../state/commands
import ../state/gesture
import ./doubles
import ./painter { keep_drawn, keep_splashing }

// The pointer that's pressing the mat. Any other, such as a second finger, is ignored meanwhile.
var presser: Int? = none

fn is_another(event: PointerEvent) -> Bool { @presser is some(id) and id != event.id }

fn follow(event: PointerEvent) {
  // A finger can't hover, so if it isn't the presser, its press was ignored.
  if is_another(event) or (event.touch and @presser is none) { return }
  square = geometry.square_under(Point { x: event.x, y: event.y }, event.width)
  gesture.point_at(square, can_hover: not event.touch)
}

fn press(event: PointerEvent) {
  if is_another(event) or doubles.goes_through(event) { return }
  if event.button == 0 { @presser = event.id }
  follow(event)
  if event.button == 0 { gesture.press() }
  if event.button == 2 { commands.run(:turn) }
}

fn release(event: PointerEvent, is_canceled: Bool = false) {
  if @presser != event.id { return }
  @presser = none
  if is_canceled { gesture.cancel() } else { gesture.release() }
}

fn steer(event: KeyEvent) {
  if event.alt or event.ctrl or event.meta { return }
  match event.key {
    "ArrowLeft" => gesture.step(-1, 0)
    "ArrowRight" => gesture.step(1, 0)
    "ArrowUp" => gesture.step(0, -1)
    "ArrowDown" => gesture.step(0, 1)
    "Enter" | " " => if not event.repeat { gesture.use_tool() }
    else => return
  }

  event.prevent_default()
}

pub view Doormat() {
  <div class="doormat">
    <canvas
      width={width * density}
      height={height * density}
      aria-hidden="true"
      on.mount={await keep_painted(element, pen => coir.draw(pen))}
    ></canvas>
    <canvas
      id="mat"
      width={width * density}
      height={height * density}
      tabindex="0"
      role="application"
      aria-label="The doormat. The arrow keys read its squares, and Enter stamps or marks one."
      on.keydown={steer(event)}
      on.mount={await keep_painted(element, pen => await keep_drawn(pen))}
      on.pointerdown={press(event)}
      on.pointermove={follow(event)}
      on.pointerup={release(event)}
      on.pointercancel={release(event, is_canceled: true)}
      on.pointerleave={if @presser is none and not event.touch { gesture.point_at(none) }}
      on.contextmenu={event.prevent_default()}
    ></canvas>
    <canvas
      id="splashes"
      width={width * density}
      height={height * density}
      aria-hidden="true"
      on.mount={await keep_painted(element, pen => await keep_splashing(pen))}
    ></canvas>
  </div>
}
