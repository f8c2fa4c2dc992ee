// Finds the mat, the cards and the squares on the screen.
import test_tabs { BoundingBox, BrowserTab, css }

pub fn mat() -> Text { css("#mat") }

pub fn card(title: Str) -> Text { css(".guest[aria-label={title}]") }

// Where a square such as "C2" is on the screen. The offsets are in hundredths of a square.
pub fn place_of(tab: BrowserTab, square: Str, right: F64 = 0.0, down: F64 = 0.0) -> (F64, F64) {
  scale = tab.bounding_box(mat()).width / 800.0
  x = 100.0 + 100.0 * F64(square[0] - 'A') + right
  y = 146.0 + 100.0 * F64(square[1] - '1') + down
  (x * scale, y * scale)
}

// A spot is a square, the mat's border, or the middle of a visitor's card.
pub fn locate(tab: BrowserTab, spot: Str) -> (Text, F64, F64) {
  if spot == "border" { return (mat(), 100.0, 10.0) }
  if spot.size > 2 {
    box = tab.bounding_box(card(spot))
    return (card(spot), box.width / 2.0, box.height / 2.0)
  }

  (x, y) = place_of(tab, spot)
  (mat(), x, y)
}

// Where the mat, the cards and the panel's last row of buttons are.
pub fn layout(tab: BrowserTab) -> List<BoundingBox> {
  tab.bounding_boxes(css("#mat, .guest, .panel > :last-child button"))
}
