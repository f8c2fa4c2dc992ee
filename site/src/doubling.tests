// The second half of a double click or tap mustn't reach what the first half uncovered.
import test_tabs { BrowserTab, css, wait }
import ./playing { mat, open_game, open_phone, place, store_solved, tally }

with test_tabs

fn middle_of(tab: BrowserTab, target: Str) -> (F64, F64) {
  box = tab.bounding_box(target)
  (box.x + box.width / 2.0, box.y + box.height / 2.0)
}

// Taps a point of the window, which has to be on the mat.
fn tap_mat_at(tab: BrowserTab, x: F64, y: F64) {
  box = tab.bounding_box(mat())
  tab.finger_down(mat(), x - box.x, y - box.y)
  tab.finger_up()
}

test "a double click on Shake it out leaves a bare mat" {
  set_time_limit(240s)
  tab = open_game(address: "/?case=drizzle-1")
  tab.resize(1920, 1080)
  place(tab, "Goose", "D3", turns: 1)
  tab.click("Start over")
  tab.double_click("Shake it out")
  expect tally(tab) == "0 of 6 placed"
}

test "a double tap on More visitors opens the next case with a bare mat" {
  set_time_limit(240s)
  tab = open_phone("shower-1", 390, 844)
  store_solved(tab, "shower-1")
  tab.scroll_by(css(".panel"), 0.0, -5000.0)
  tab.scroll_by(mat(), 0.0, 200.0)
  (x, y) = middle_of(tab, "More visitors")
  tab.tap("More visitors")
  wait(100ms)
  tap_mat_at(tab, x, y)
  expect tab.address() == "/?case=shower-2" and tally(tab) == "0 of 6 placed"
}

test "two quick presses of Next case or Turn count as two" {
  set_time_limit(240s)
  tab = open_game(address: "/?case=drizzle-1")
  tab.double_click("Next case")
  expect tab.address() == "/?case=drizzle-3"
  tab.double_click("Turn")
  expect tab.count(css(".portrait[style*='180deg']")) == 1
}
