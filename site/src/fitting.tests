// From 280 pixels up, everything fits the screen's width.
import test_tabs { BrowserTab, css }
import ./playing { open_phone }

with test_tabs

// The page doesn't scroll sideways, and each button is whole and holds its words.
fn expect_fit(tab: BrowserTab, width: Int) {
  tab.resize(width, 568)
  expect not tab.overflows_horizontally(css("html"))
  expect not tab.overflows_horizontally(css(".panel, .panel > *, .tools, button"))
  for box in tab.bounding_boxes(css("button, .tally, .speech, #mat")) {
    expect 0.0 <= box.x and box.x + box.width <= F64(width)
  }
}

test "the cards and the buttons fit a narrow phone, with either tool" {
  set_time_limit(240s)
  tab = open_phone("shower-1", 320, 568)
  for tool in ["Stamp", "Pencil"] {
    tab.tap(tool)
    for width in [320, 330, 280] { expect_fit(tab, width) }
  }
}
