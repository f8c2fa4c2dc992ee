// From 280 pixels up, everything fits the screen's width.
import test_tabs { BrowserTab, css }
import ./testing/opening { open_touch_screen }
import ./testing/saves { right_sheet, store_sheet, store_solved }

with test_tabs

// The page doesn't scroll sideways, and each button is whole and holds its words.
fn expect_fit(tab: BrowserTab, width: Int) {
  tab.resize(width, 568)
  expect not tab.overflows_horizontally(css("html"))
  expect not tab.overflows_horizontally(css(".panel, .panel > *, .tools, button"))
  for box in tab.bounding_boxes(css("button, .tally, .speech, #mat")) {
    expect 0.0 <= box.x and box.x + box.width <= F64(width)
  }
}

test "the cards and the buttons fit a narrow phone, with either tool" {
  set_time_limit(240s)
  tab = open_touch_screen("shower-1", 320, 568)
  for tool in ["Stamp", "Pencil"] {
    tab.tap(tool)
    for width in [320, 330, 280] { expect_fit(tab, width) }
  }
}

test "every stage and dialog fits any width from 280 up" {
  set_time_limit(480s)
  screen = each("Stamp", "Pencil", "questions", "reviews", "How to play", "Start over")
  is_later = screen is "questions" | "reviews"
  tab = open_touch_screen(if is_later { "drizzle-1" } else { "downpour-999" }, 390, 568)
  match screen {
    "questions" => {
      store_sheet(tab, right_sheet())
      for first in ["Horse", "Postie", "Goose"] { tab.click(first) }
    }
    "reviews" => store_solved(tab, "drizzle-1")
    else => tab.tap(screen)
  }

  if screen == "How to play" { tab.tap("Keys") }

  // These are on both sides of each width at which the layout changes, and closest on phones.
  for width in [280, 300, 319, 320, 330, 340, 350, 359, 360, 375, 412, 560, 561, 900, 901] {
    expect_fit(tab, width)
    if tab.count(css("dialog")) > 0 { expect not tab.overflows_horizontally(css("dialog")) }
  }
}
