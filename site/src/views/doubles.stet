// Tells when a press is the second half of a double click or tap. Stet drops the click of such a
// press, but the mat and the cards don't wait for one.
import browser
import ../draw/geometry { Point }

const most_ms = 500.0
const most_pixels = 24.0

// A click outside a dialog closes it, as its button would.
const buttons = "button, dialog"

data Click { point: Point, button: Element, time_stamp: F64 }

var latest: Click? = none

pub fn watch() { window.on_click(event => note_click(event), capture: true) }

fn note_click(event: MouseEvent) {
  is_by_key = event.detail == 0
  if is_by_key { return }
  button = event.target_element?.closest(buttons) else return
  point = Point { x: event.client_x, y: event.client_y }
  @latest = Click { point, button, time_stamp: window.performance.now() }
}

// Whether this press was meant for a button that the first half took from under the pointer. It
// goes by when the press was made, since opening a case can keep the page busy for half a second.
pub fn goes_through(event: PointerEvent) -> Bool {
  first = @latest else return false
  event.time_stamp - first.time_stamp <= most_ms
    and first.point.distance_to(Point { x: event.client_x, y: event.client_y }) <= most_pixels
    and document.element_from_point(first.point.x, first.point.y)?.closest(buttons) != first.button
}
