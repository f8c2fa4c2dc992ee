// A press acts on what was under it when it began, and that stays put until it's let go.
import test_tabs { BrowserTab }
import ./playing { card, in_hand, open_phone, place, progress_of, readout, touch }
import ./rules/mat as grid { square_count }

with test_tabs

fn mark_count(tab: BrowserTab) -> Int {
  sheet = progress_of(tab).sheet
  List.filled_by(square_count, square => sheet.marks_on(square).size).sum()
}

test "a tap at the foot of a card chooses its visitor, while the line under the mat is long" {
  set_time_limit(240s)
  (width, height) = each((390, 844), (360, 800))
  tab = open_phone("shower-1", width, height)
  place(tab, "Goose", "G2", turns: 1)
  for button in ["Pencil", "Postie", "Fill in", "Horse", "Fill in", "Can’t"] { tab.tap(button) }
  for title in ["Aunt", "Yeti", "Wizard"] {
    tab.tap(title)
    touch(tab, "F2")
  }

  expect mark_count(tab) == 24 and readout(tab).ends_with("Can’t: Aunt, Yeti, Wizard.")
  box = tab.bounding_box(card("Horse"))
  tab.finger_down(card("Horse"), box.width / 2.0, box.height - each(3.0, 10.0))
  tab.finger_up()
  expect mark_count(tab) == 24
  expect in_hand(tab) == "Horse, Pencil"
}
