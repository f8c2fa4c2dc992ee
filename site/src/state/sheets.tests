// What follows a gesture, what waits for its end, and which marks are in sight.
import test_tabs { BrowserTab }
import ../rules/visitors { Visitor }
import ../testing/opening { open_game, open_with_pencil }
import ../testing/pixels {
  all_marks, bare_mat, dashed, drawn_mark_count, mud_colors, red_frames, rings,
}
import ../testing/places { mat }
import ../testing/playing { click_square, fill_in, pencil, place, place_all, point, point_off_mat }
import ../testing/saves { saved_progress, saved_sheet }
import ../testing/texts { instructions, readout, speech, tally }

with test_tabs

test "during a drag the red squares follow the print, and the words wait for the drop" {
  set_time_limit(120s)
  tab = open_game()
  place(tab, "Goose", "D3", turns: 1)
  tab.pointer_down()
  point(tab, "F2")
  expect red_frames(tab) == ".....!. ...!!!. ....... ....... ......."
  expect speech(tab).ends_with("No objections so far.")
  tab.pointer_up()
  expect speech(tab).starts_with("Get off F1!")
}

test "a Drizzle reads the marks too, during a stroke, and the words wait for its end" {
  set_time_limit(120s)
  tab = open_with_pencil("drizzle-1")
  for button in ["Goose", "Must"] { tab.click(button) }
  point(tab, "D1")
  tab.pointer_down()
  expect dashed(tab) == "D1" and speech(tab).starts_with("Six visitors")
  tab.pointer_up()
  expect dashed(tab) == "D1" and speech(tab).starts_with("Get your pencil off D1!")
}

// The rest of this file is about the marks of a visitor who is stamped, which go out of sight.

const horse_ways = "Horse: Maybe F1 G1 E2 G2 E3 F3, Must F2 G3"
const wizard_ways = "Wizard: Maybe B1 D1 E1 B2 E2 B3, Must C1"

test "stamping four visitors leaves just the other two's marks, even after a reload" {
  set_time_limit(120s)
  tab = open_with_pencil("shower-1")
  for visitor in Visitor.all { fill_in(tab, visitor.title) }
  expect drawn_mark_count(tab) == 47
  tab.click("Stamp")
  for (title, square, turns) in [
    ("Postie", "E3", 2), ("Aunt", "F5", 1), ("Yeti", "D4", 2), ("Goose", "G2", 1),
  ] {
    place(tab, title, square, turns: turns)
  }

  for _ in 0..2 {
    expect all_marks(tab) == "{horse_ways}; {wizard_ways}"
    point(tab, "G2")
    expect readout(tab).ends_with("You have the Goose here. Maybe: Horse.")
    tab.reload()
  }
}

test "a wrong print clears its visitor's marks too" {
  set_time_limit(120s)
  tab = open_with_pencil("shower-1")
  for title in ["Horse", "Wizard"] { fill_in(tab, title) }
  tab.click("Stamp")
  place(tab, "Wizard", "F2")
  expect red_frames(tab) == "..!.... ....... ....... ....... ......."
  expect all_marks(tab) == horse_ways
}

test "marks stay while a sole is aimed and held, and go when it's let go" {
  set_time_limit(120s)
  tab = open_with_pencil("drizzle-1")
  for (title, kind, square) in [
    ("Goose", "Maybe", "A4"), ("Goose", "Must", "D1"), ("Goose", "Can’t", "G5"),
    ("Yeti", "Can’t", "A4"),
  ] {
    pencil(tab, title, kind, square)
  }

  all_four = "Yeti: Can’t A4; Goose: Maybe A4, Must D1, Can’t G5"
  for button in ["Stamp", "Goose", "Turn"] { tab.click(button) }
  point(tab, "D3")
  expect all_marks(tab) == all_four
  tab.pointer_down()
  expect all_marks(tab) == all_four
  tab.pointer_up()
  expect all_marks(tab) == "Yeti: Can’t A4" and red_frames(tab) == bare_mat and dashed(tab) == ""
}

// The Goose has a mark of each kind under the print that D3 gives, and one beside it.
const goose_marks = "Goose: Maybe C3 A4, Must D3, Can’t E3"

fn open_with_goose_marks(case: Str) -> BrowserTab {
  tab = open_with_pencil(case)
  for (kind, squares) in [("Maybe", "A4"), ("Maybe", "C3"), ("Must", "D3"), ("Can’t", "E3")] {
    pencil(tab, "Goose", kind, squares)
  }

  tab.click("Stamp")
  tab
}

test "marks stay while a sole is carried in from its card, and go with it in one step of Undo" {
  set_time_limit(120s)
  tab = open_with_goose_marks("downpour-1")
  tab.hover("Goose")
  tab.pointer_down()
  point(tab, "D3")
  expect all_marks(tab) == goose_marks
    and readout(tab).ends_with("You have the Goose here. Must: Goose.")
  tab.pointer_up()
  expect all_marks(tab) == "" and readout(tab).ends_with("You have the Goose here.")
  tab.click("Undo")
  expect all_marks(tab) == goose_marks and tally(tab) == "0 of 6 placed"
  tab.click("Redo")
  expect all_marks(tab) == "" and tally(tab) == "1 of 6 placed"
}

test "Enter clears the marks in every tab, and lifting the print brings them back" {
  set_time_limit(120s)
  tab = open_with_goose_marks("drizzle-1")
  point(tab, "D3")
  tab.press_in(mat(), "enter")
  other = open_game(address: "/?case=drizzle-1")
  expect all_marks(tab) == "" and all_marks(other) == ""
  tab.click("Lift")
  expect all_marks(tab) == goose_marks and all_marks(other) == goose_marks
}

test "marks stay away while a print is dragged, until it's let go off the mat" {
  set_time_limit(120s)
  tab = open_with_goose_marks("drizzle-1")
  click_square(tab, "D3")
  tab.pointer_down()
  point(tab, "F2")
  expect all_marks(tab) == ""
  point_off_mat(tab)
  expect all_marks(tab) == ""
  tab.pointer_up()
  expect all_marks(tab) == goose_marks
}

test "Show me clears the marks, and leaves none to erase" {
  set_time_limit(120s)
  tab = open_with_pencil("shower-1")
  fill_in(tab, "Wizard")
  tab.click("Hint")
  expect rings(tab) == "..*.... ..**... .*..... ....... ......." and tab.is_enabled("Erase marks")
  tab.click("Show me")
  expect mud_colors(tab) == ".WW.... .W..... .W..... ....... ......."
  expect all_marks(tab) == "" and tab.is_disabled("Erase marks")
  expect saved_progress(tab).hints_taken == 2
}

test "no mark is drawn or named while the mat asks who came first" {
  set_time_limit(120s)
  tab = open_with_goose_marks("drizzle-1")
  place_all(tab)
  point(tab, "A4")
  expect tally(tab).starts_with("Question 1") and all_marks(tab) == ""
  expect readout(tab) == "A4: “Never trodden on, thank goodness.”"
}

test "Erase marks takes those that are out of sight too" {
  set_time_limit(120s)
  tab = open_with_goose_marks("drizzle-1")
  click_square(tab, "D3")
  tab.click("Pencil")
  pencil(tab, "Yeti", "Maybe", "A1")
  for button in ["Erase marks", "Goose", "Stamp", "Lift"] { tab.click(button) }
  expect all_marks(tab) == "" and tally(tab) == "0 of 6 placed"
}

test "the pencil does nothing for a stamped visitor, and the panel says why" {
  set_time_limit(120s)
  tab = open_game(address: "/?case=shower-1")
  place(tab, "Wizard", "B2")
  tab.reload()
  for button in ["Pencil", "Wizard"] { tab.click(button) }
  expect instructions(tab)
    == "The Wizard is already on the mat. Choose another visitor to pencil in."
  pencil(tab, "Wizard", "Must", "A1 A2")
  tab.press_in(mat(), "enter")
  expect all_marks(tab) == "" and tab.is_disabled("Undo")
  pencil(tab, "Horse", "Must", "A1 A2")
  expect all_marks(tab) == "Horse: Must A1 A2" and instructions(tab).starts_with("Press or sweep")
}

test "the pencil neither rubs out nor writes over marks that are out of sight" {
  set_time_limit(120s)
  tab = open_with_goose_marks("drizzle-1")
  click_square(tab, "D3")
  tab.click("Pencil")
  for kind in ["Maybe", "Must"] {
    pencil(tab, "Goose", kind, "C3 E3")
    tab.press_in(mat(), "enter")
  }

  for button in ["Stamp", "Lift"] { tab.click(button) }
  expect all_marks(tab) == goose_marks
}

test "a stroke comes to nothing if another tab stamps its visitor meanwhile" {
  set_time_limit(120s)
  (tab, other) = (open_with_pencil("drizzle-1"), open_game(address: "/?case=drizzle-1"))
  point(tab, "A4")
  tab.pointer_down()
  expect all_marks(tab) == "Postie: Maybe A4"
  place(other, "Postie", "B2")
  point(tab, "C4")
  tab.pointer_up()
  expect not saved_sheet(tab).has_marks() and tally(tab) == "1 of 6 placed"
  expect tab.is_disabled("Undo")
}
