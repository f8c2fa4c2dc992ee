// Finds the mat, the cards and the squares on the screen.
import test_tabs { BrowserTab, css }

pub fn mat() -> Text { css("#mat") }

pub fn card(title: Str) -> Text { css(".guest[aria-label={title}]") }

// Where a square such as "C2" is on the screen. The offsets are in hundredths of a square.
pub fn place_of(tab: BrowserTab, square: Str, right: F64 = 0.0, down: F64 = 0.0) -> (F64, F64) {
  scale = tab.bounding_box(mat()).width / 800.0
  x = 100.0 + 100.0 * F64(square[0] - 'A') + right
  y = 146.0 + 100.0 * F64(square[1] - '1') + down
  (x * scale, y * scale)
}
