// Watches each press, wherever it is, so that it acts only on what was under it when it began.
import browser
import ../draw/geometry { Point }
import ./steady

// A finger's click comes a moment after it lifts, and goes to whatever is there by then.
const wait_for_click = 150ms

data Press { point: Point, button: Element? }

// A press lasts until its click, or until there's no longer one to wait for.
var latest: Press? = none

var pointers_down = Set<Int>()

pub fn watch() {
  window.on_pointerdown(event => begin(event), capture: true)
  window.on_pointerup(event => let_go(event), capture: true)
  window.on_pointercancel(event => let_go(event), capture: true)
  window.on_click(event => check_click(event), capture: true)

  // The page isn't told when a button is let go over the browser's own menu.
  window.on_pointermove(event => if event.buttons == 0 { let_go(event) }, capture: true)
}

fn button_at(point: Point) -> Element? {
  (try document.element_from_point(point.x, point.y)).closest("button")
}

fn begin(event: browser.PointerEvent) {
  finish_soon.stop()
  if @latest is none { steady.hold_heights() }
  if event.is_primary { @pointers_down.clear() }
  @pointers_down.add(event.pointer_id)
  point = Point { x: event.client_x, y: event.client_y }
  @latest = Press { point, button: button_at(point) }
}

fn let_go(event: browser.PointerEvent) {
  if not @pointers_down.has(event.pointer_id) { return }
  @pointers_down.swap_remove(event.pointer_id)
  if @pointers_down.is_empty() { finish_soon() }
}

// A key or another tab can put a different button under a finger.
fn check_click(event: MouseEvent) {
  press = @latest else return
  is_by_key = event.detail == 0
  if not is_by_key and button_at(press.point) != press.button { event.stop_propagation() }
  if @pointers_down.is_empty() { finish() }
}

action finish_soon() {
  restart if running

  await sleep(wait_for_click)
  finish()
}

fn finish() {
  @latest = none
  steady.free_heights()
}
