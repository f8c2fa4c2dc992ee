// What the page makes of pencil marks.
import test_tabs { css }
import ./testing/opening { open_game, open_with_pencil }
import ./testing/pixels { all_marks, bare_mat, dashed, has_tick, marks_of, red_frames }
import ./testing/playing { pencil, place, point }
import ./testing/saves { saved_progress }
import ./testing/texts { readout, speech, tally, ways }

with test_tabs

test "the cards count their ways just while the pencil is in hand, and never in a Drizzle" {
  set_time_limit(120s)
  tab = open_game(address: "/?case=shower-1")
  expect ways(tab) == ""
  tab.click("Pencil")
  expect ways(tab) == "4 ways, 3 ways, 3 ways, 4 ways, 2 ways, 2 ways"
  expect tab.attribute("Wizard", "aria-description") == "2 ways"
  for button in ["Drizzle", "Pencil"] { tab.click(button) }
  expect ways(tab) == "" and tab.attribute("Wizard", "aria-description") is none
}

test "Fill in writes Musts and Maybes, and is one step of Undo unless it changes nothing" {
  set_time_limit(120s)
  tab = open_with_pencil("shower-1")
  pencil(tab, "Wizard", "Maybe", "G5")
  tab.click("Fill in")
  expect marks_of(tab, :wizard) == "Maybe B1 D1 E1 B2 E2 B3, Must C1"
  pencil(tab, "Wizard", "Must", "B3")
  expect ways(tab).ends_with(", 1 way")
  tab.press("f")
  tab.click("Fill in")
  expect marks_of(tab, :wizard) == "Must B1 C1 B2 B3" and tally(tab) == "0 of 6 placed"
  tab.click("Undo")
  expect marks_of(tab, :wizard) == "Maybe B1 D1 E1 B2 E2, Must C1 B3"
  expect saved_progress(tab).hints_taken == 0
}

test "one visitor's Musts take ways from the others, and outlast a reload" {
  set_time_limit(120s)
  tab = open_with_pencil("shower-1")
  pencil(tab, "Postie", "Must", "E3")
  expect ways(tab) == "3 ways, 3 ways, 1 way, 4 ways, 1 way, 2 ways"
  for button in ["Horse", "Fill in"] { tab.click(button) }
  for _ in 0..2 {
    expect marks_of(tab, :horse) == "Must F1 G1 F2 F3 G3" and dashed(tab) == ""
    expect ways(tab) == "1 way, 3 ways, 1 way, 1 way, 1 way, 2 ways"
    tab.reload()
    tab.click("Pencil")
  }
}

test "F does nothing in a Drizzle or with the stamp in hand, even to a gesture" {
  set_time_limit(120s)
  (case, tool) = each(("drizzle-1", "Pencil"), ("shower-1", "Stamp"))
  tab = open_game(address: "/?case={case}")
  tab.click(tool)
  tab.press("f")
  expect not tab.is_visible("Fill in") and tab.is_disabled("Undo")
  point(tab, "B2")
  tab.pointer_down()
  tab.press("f")
  tab.pointer_up()
  tab.click("Undo")
  expect tab.is_disabled("Undo")
}

test "two Musts on a 1 dash it, except while one of their visitors is placed" {
  set_time_limit(120s)
  tab = open_with_pencil("shower-1")
  for title in ["Postie", "Yeti"] { pencil(tab, title, "Must", "E3") }
  expect dashed(tab) == "E3" and red_frames(tab) == bare_mat and not has_tick(tab, "E3")
  expect speech(tab).starts_with("E3 was trodden on once, and your pencil makes it twice.")
  expect ways(tab) == "no way, 3 ways, no way, 4 ways, 1 way, 2 ways"
  for title in ["Postie", "Aunt", "Yeti"] {
    tab.click(title)
    expect tab.is_disabled("Fill in") == (title != "Aunt")
  }

  tab.click("Stamp")
  place(tab, "Yeti", "D4", turns: 2)
  expect dashed(tab) == ""
  point(tab, "E3")
  expect all_marks(tab) == "Postie: Must E3" and readout(tab).ends_with("” Must: Postie.")
  tab.click("Pencil")
  expect ways(tab).starts_with("2 ways,") and tab.count(css(".ways")) == 5
  expect tab.is_disabled("Fill in")
  for button in ["Stamp", "Lift"] { tab.click(button) }
  expect dashed(tab) == "E3" and all_marks(tab) == "Postie: Must E3; Yeti: Must E3"
  point(tab, "E3")
  expect readout(tab).ends_with("Must: Postie, Yeti.")
}

test "a Can't dashes its visitor's color, and a number that it leaves too few for" {
  set_time_limit(120s)
  tab = open_with_pencil("shower-1")
  pencil(tab, "Wizard", "Can’t", "C1")
  expect dashed(tab) == "C1" and ways(tab).ends_with(", no way")
  tab.click("Erase marks")
  for title in ["Postie", "Aunt", "Yeti", "Goose", "Horse"] { pencil(tab, title, "Can’t", "B3") }
  expect dashed(tab) == ""
  pencil(tab, "Wizard", "Can’t", "B3")
  expect dashed(tab) == "B3"
}

test "Musts that make a paradox with a print dash each of its squares" {
  set_time_limit(120s)
  tab = open_game(address: "/?case=downpour-7")
  place(tab, "Postie", "B4", turns: 2)
  tab.click("Pencil")
  for (title, square) in [("Yeti", "C5"), ("Goose", "B4"), ("Horse", "C4")] {
    pencil(tab, title, "Must", square)
  }

  expect dashed(tab) == "B2 B4 C5" and red_frames(tab) == bare_mat
  expect speech(tab)
    == "Your pencil asks the impossible! B2 puts the Postie under the Yeti, C5 puts the Yeti under the Goose and B4 puts the Goose under the Postie."
  expect ways(tab) == "36 ways, no way, 3 ways, 9 ways, 1 way"
  pencil(tab, "Yeti", "Maybe", "C5")
  expect dashed(tab) == ""
}

test "a Drizzle reads the marks too, during a stroke, and the words wait for its end" {
  set_time_limit(120s)
  tab = open_with_pencil("drizzle-1")
  for button in ["Goose", "Must"] { tab.click(button) }
  point(tab, "D1")
  tab.pointer_down()
  expect dashed(tab) == "D1" and speech(tab).starts_with("Six visitors")
  tab.pointer_up()
  expect dashed(tab) == "D1" and speech(tab).starts_with("Get your pencil off D1!")
}

test "a dashed square keeps the tick that the prints gave it" {
  set_time_limit(120s)
  tab = open_game()
  place(tab, "Postie", "B2")
  tab.click("Pencil")
  pencil(tab, "Yeti", "Must", "C1")
  expect dashed(tab) == "C1" and has_tick(tab, "C1")
}
