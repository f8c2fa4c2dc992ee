import test_tabs { BrowserTab, css, wait }
import ../testing/opening { open_game, open_touch_screen }
import ../testing/pixels { red_frames }
import ../testing/places { mat }
import ../testing/playing { place, place_all, place_all_but_aunt, scroll_to_end }
import ../testing/saves { right_sheet, saved_progress, store_sheet }
import ../testing/texts { speech, tally }

with test_tabs

test "the mat complains of a bad print until it's lifted" {
  tab = open_game()
  place(tab, "Goose", "F1")
  expect speech(tab).starts_with("Get off F1!")
  tab.click("Lift")
  expect speech(tab).starts_with("Six visitors")
}

test "with six prints down and one wrong, the mat speaks of a square that it frames in red" {
  set_time_limit(120s)
  tab = open_game()
  place(tab, "Aunt", "E5", turns: 3)
  place_all_but_aunt(tab)
  expect tally(tab) == "6 of 6 placed" and speech(tab).starts_with("C5 was trodden on once, and")
  expect red_frames(tab) == "....... ....... ....... ....... ..!.!!!"
}

// The rest of this file checks that what a star has paid for is on the screen.

// Whether the mat's words are wholly on a screen of this size, and clear of the mat.
fn is_heard(tab: BrowserTab, width: Int, height: Int) -> Bool {
  box = tab.bounding_box(css(".speech"))
  box.x >= 0.0
    and box.x + box.width <= F64(width)
    and box.y >= 0.0
    and box.y + box.height <= F64(height)
    and not box.overlaps(tab.bounding_box(mat()))
}

test "on a short phone, a hint about a wrong print is on the screen" {
  set_time_limit(240s)
  (width, height) = each((390, 664), (844, 390))
  tab = open_touch_screen("shower-1", width, height)
  place(tab, "Goose", "C3")
  scroll_to_end(tab)
  tab.tap("Hint")
  expect speech(tab) == "Since you ask, that is not how the Goose stood."
  expect is_heard(tab, width, height) and saved_progress(tab).hints_taken == 1
}

test "on a short phone, the reason for a missed question is on the screen" {
  set_time_limit(240s)
  tab = open_touch_screen("drizzle-1", 390, 664)
  place_all(tab)
  scroll_to_end(tab)
  tab.tap("Postie")
  expect speech(tab)
    == "Certainly not. B1 puts the Horse under the Postie. Whoever is underneath came first."
  expect is_heard(tab, 390, 664)
}

fn use(tab: BrowserTab, button: Str, is_by_key: Bool) {
  wait(1s)
  scroll_to_end(tab)
  if is_by_key { tab.press_in(button, "enter") } else { tab.tap(button) }
}

test "at any size, by finger or by key, whatever costs a star brings the mat's words into view" {
  set_time_limit(480s)
  (width, height, is_by_key) = each(
    (280, 480, false),
    (360, 640, true),
    (568, 280, false),
    (1000, 400, true),
    (1280, 620, false),
  )
  tab = open_touch_screen("drizzle-1", width, height)
  for button in ["Hint", "Show me"] {
    use(tab, button, is_by_key)
    expect is_heard(tab, width, height)
  }

  // The last question's reason is a chain, and so the longest.
  store_sheet(tab, right_sheet())
  for (wrong, right) in [
    ("Postie", "Horse"), ("Wizard", "Postie"), ("Wizard", "Goose"), ("Wizard", "Horse"),
  ] {
    use(tab, wrong, is_by_key)
    expect speech(tab).starts_with("Certainly not.") and is_heard(tab, width, height)
    use(tab, right, is_by_key)
  }
}

test "a hint doesn't scroll a page that shows the mat's words already" {
  set_time_limit(240s)
  tab = open_touch_screen("shower-1", 390, 844)
  scroll_to_end(tab)
  before = tab.bounding_box(mat())
  tab.tap("Hint")
  expect is_heard(tab, 390, 844) and tab.bounding_box(mat()) == before
}
