// Keeps the page still during a press. Three things do that, each for its own kind of change:
//
// - `steady` is the class of a part whose words or buttons can change during a press, and
//   `steady-rows` that of one whose children's can. This file fixes their heights until the press
//   is over, or they would move what's below them, and a page that got shorter would scroll.
// - `roomy`, in style.css, is for words that can get longer during a drag. They always take the
//   room of their longest, since they would spill out of a fixed height.
// - A `min-height` plays no part in a press. It keeps spare lines, so that the page seldom moves
//   between one press and the next.
import browser

const steady_parts = ".steady, .steady-rows > *"

pub fn hold_heights() {
  parts = document.query_selector_all(steady_parts)
  heights = parts.map(part => part.get_bounding_client_rect().height)
  for i, part in parts { part.style.set_property("height", "{heights[i]}px") }
}

pub fn free_heights() {
  for part in document.query_selector_all(steady_parts) { _ = part.style.remove_property("height") }
}
