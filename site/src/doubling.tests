// The second half of a double click or tap mustn't reach what the first half uncovered.
import test_tabs { BrowserTab, css, wait }
import ./rules/sheet { Sheet }
import ./testing/opening { open_game, open_touch_screen }
import ./testing/places { mat }
import ./testing/playing { click_square, place, point }
import ./testing/saves { saved_sheet, store_sheet, store_solved }
import ./testing/texts { readout, tally }

with test_tabs

fn middle_of(tab: BrowserTab, target: Str) -> (F64, F64) {
  box = tab.bounding_box(target)
  (box.x + box.width / 2.0, box.y + box.height / 2.0)
}

// Taps a point of the window, which has to be on the mat.
fn tap_mat_at(tab: BrowserTab, x: F64, y: F64) {
  box = tab.bounding_box(mat())
  tab.finger_down(mat(), x - box.x, y - box.y)
  tab.finger_up()
}

test "a double click on Shake it out leaves a bare mat" {
  set_time_limit(240s)
  tab = open_game(address: "/?case=drizzle-1")
  tab.resize(1920, 1080)
  place(tab, "Goose", "D3", turns: 1)
  tab.click("Start over")
  tab.double_click("Shake it out")
  expect tally(tab) == "0 of 6 placed"
}

test "a double tap on More visitors opens the next case with a bare mat" {
  set_time_limit(240s)
  tab = open_touch_screen("shower-1", 390, 844)
  store_solved(tab, "shower-1")
  tab.scroll_by(css(".panel"), 0.0, -5000.0)
  tab.scroll_by(mat(), 0.0, 200.0)
  (x, y) = middle_of(tab, "More visitors")
  tab.tap("More visitors")
  wait(100ms)
  tap_mat_at(tab, x, y)
  expect tab.address() == "/?case=shower-2" and tally(tab) == "0 of 6 placed"
}

test "two quick presses of Next case or Turn count as two" {
  set_time_limit(240s)
  tab = open_game(address: "/?case=drizzle-1")
  tab.double_click("Next case")
  expect tab.address() == "/?case=drizzle-3"
  tab.double_click("Turn")
  expect tab.count(css(".portrait[style*='180deg']")) == 1
}

// How long after the first press the second comes, how many pixels away, and whether that's double.
const second_presses: List<(Duration, F64, Bool)> = [
  (0ms, 0.0, true),
  (450ms, 0.0, true),
  (200ms, 20.0, true),
  (550ms, 0.0, false),
  (0ms, 30.0, false),
]

test "whichever button uncovers the mat, just a press that's both soon and near does nothing" {
  set_time_limit(480s)
  (button, is_finger) = each(("Shake it out", true), ("Cancel", false), ("More visitors", true))
  tab = open_touch_screen("drizzle-1", if button == "More visitors" { 390 } else { 700 }, 844)
  for (delay, distance, is_double) in second_presses {
    if button == "More visitors" {
      tab.visit("/?case=drizzle-1")
      store_solved(tab, "drizzle-1")
      tab.scroll_by(mat(), 0.0, 200.0)
    } else {
      store_sheet(tab, Sheet())
      tab.click("Start over")
    }

    wait(1s)
    (x, y) = middle_of(tab, button)
    if is_finger { tab.tap(button) } else { tab.click(button) }
    wait(delay)

    // An unsteady second press moves a little, too.
    box = tab.bounding_box(mat())
    (left, top) = (x - distance - box.x, y - box.y)
    if is_finger {
      tab.finger_down(mat(), left, top)
      tab.finger_move(mat(), left - 20.0, top)
      tab.finger_up()
      expect readout(tab).starts_with("A number counts") == is_double
    } else {
      tab.point_at(mat(), left, top)
      tab.pointer_down()
      tab.point_at(mat(), left - 20.0, top)
      tab.pointer_up()
    }

    expect tally(tab) == if is_double { "0 of 6 placed" } else { "1 of 6 placed" }
  }
}

test "a print that's just been dragged from its card can be tapped at once" {
  set_time_limit(240s)
  tab = open_game()
  tab.hover("Goose")
  tab.pointer_down()
  point(tab, "D3")
  tab.pointer_up()
  click_square(tab, "D3")
  expect saved_sheet(tab).print_of(:goose)?.facing == :right
}
