// What a star has paid for is on the screen.
import test_tabs { BrowserTab, css }
import ./playing { mat, open_phone, place, place_all, progress_of, scroll_to_end, speech }

with test_tabs

// Whether the mat's words are wholly on a screen of this size, and clear of the mat.
fn is_heard(tab: BrowserTab, width: Int, height: Int) -> Bool {
  box = tab.bounding_box(css(".speech"))
  box.x >= 0.0
    and box.x + box.width <= F64(width)
    and box.y >= 0.0
    and box.y + box.height <= F64(height)
    and not box.overlaps(tab.bounding_box(mat()))
}

test "on a short phone, a hint about a wrong print is on the screen" {
  set_time_limit(240s)
  (width, height) = each((390, 664), (844, 390))
  tab = open_phone("shower-1", width, height)
  place(tab, "Goose", "C3")
  scroll_to_end(tab)
  tab.tap("Hint")
  expect speech(tab) == "Since you ask, that is not how the Goose stood."
  expect is_heard(tab, width, height) and progress_of(tab).hints_taken == 1
}

test "on a short phone, the reason for a missed question is on the screen" {
  set_time_limit(240s)
  tab = open_phone("drizzle-1", 390, 664)
  place_all(tab)
  scroll_to_end(tab)
  tab.tap("Postie")
  expect speech(tab)
    == "Certainly not. B1 puts the Horse under the Postie. Whoever is underneath came first."
  expect is_heard(tab, 390, 664)
}
