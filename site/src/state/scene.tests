// Which squares the mat frames in red, dashes and ticks.
import test_tabs { css }
import ../testing/opening { open_game, open_with_pencil }
import ../testing/pixels { all_marks, bare_mat, clue_colors, colors, dashed, has_tick, red_frames }
import ../testing/playing { pencil, place, point }
import ../testing/texts { readout, speech, ways }

with test_tabs

test "the mat shows the first case's colors and counts, each on its own square" {
  expect clue_colors(open_game()) == "HP#.... .PWG... HPW###Y .##.### ..#..A."
}

test "upset squares are framed in red" {
  tab = open_game()
  place(tab, "Goose", "F1")
  expect colors(tab, 0.0, -45.5).replace("?", ".") == ".....!! ...!.!. ....... ....... ......."
}

test "two paradoxes are both red, and the mat speaks of one" {
  set_time_limit(120s)
  tab = open_game(address: "/?case=downpour-51")
  place(tab, "Aunt", "C1", turns: 3)
  place(tab, "Goose", "D1")
  place(tab, "Postie", "C5", turns: 3)
  place(tab, "Wizard", "E5", turns: 3)
  expect red_frames(tab) == "..!.!.. ....... ....... ....... ...!!.."
  expect speech(tab)
    == "Impossible! E5 puts the Postie under the Wizard and D5 puts the Wizard under the Postie. Somebody had to be first."
  tab.click("Lift")
  expect red_frames(tab) == "..!.!.. ....... ....... ....... ......."
}

test "a square that repeats a paradox's step is red, and one that only leads out keeps its tick" {
  set_time_limit(120s)
  tab = open_game(address: "/?case=downpour-6")
  place(tab, "Postie", "C4", turns: 1)
  place(tab, "Goose", "C4", turns: 2)
  place(tab, "Wizard", "B5", turns: 3)
  expect red_frames(tab) == "....... ....... ....... .!!!... ......."
  expect has_tick(tab, "C5") and not has_tick(tab, "C4")
}

test "two Musts on a 1 dash it, except while one of their visitors is placed" {
  set_time_limit(120s)
  tab = open_with_pencil("shower-1")
  for title in ["Postie", "Yeti"] { pencil(tab, title, "Must", "E3") }
  expect dashed(tab) == "E3" and red_frames(tab) == bare_mat and not has_tick(tab, "E3")
  expect speech(tab).starts_with("E3 was trodden on once, and your pencil makes it twice.")
  expect ways(tab) == "no way, 3 ways, no way, 4 ways, 1 way, 2 ways"
  for title in ["Postie", "Aunt", "Yeti"] {
    tab.click(title)
    expect tab.is_disabled("Fill in") == (title != "Aunt")
  }

  tab.click("Stamp")
  place(tab, "Yeti", "D4", turns: 2)
  expect dashed(tab) == ""
  point(tab, "E3")
  expect all_marks(tab) == "Postie: Must E3" and readout(tab).ends_with("” Must: Postie.")
  tab.click("Pencil")
  expect ways(tab).starts_with("2 ways,") and tab.count(css(".ways")) == 5
  expect tab.is_disabled("Fill in")
  for button in ["Stamp", "Lift"] { tab.click(button) }
  expect dashed(tab) == "E3" and all_marks(tab) == "Postie: Must E3; Yeti: Must E3"
  point(tab, "E3")
  expect readout(tab).ends_with("Must: Postie, Yeti.")
}

test "a Can't dashes its visitor's color, and a number that it leaves too few for" {
  set_time_limit(120s)
  tab = open_with_pencil("shower-1")
  pencil(tab, "Wizard", "Can’t", "C1")
  expect dashed(tab) == "C1" and ways(tab).ends_with(", no way")
  tab.click("Erase marks")
  for title in ["Postie", "Aunt", "Yeti", "Goose", "Horse"] { pencil(tab, title, "Can’t", "B3") }
  expect dashed(tab) == ""
  pencil(tab, "Wizard", "Can’t", "B3")
  expect dashed(tab) == "B3"
}

test "Musts that make a paradox with a print dash each of its squares" {
  set_time_limit(120s)
  tab = open_game(address: "/?case=downpour-7")
  place(tab, "Postie", "B4", turns: 2)
  tab.click("Pencil")
  for (title, square) in [("Yeti", "C5"), ("Goose", "B4"), ("Horse", "C4")] {
    pencil(tab, title, "Must", square)
  }

  expect dashed(tab) == "B2 B4 C5" and red_frames(tab) == bare_mat
  expect speech(tab)
    == "Your pencil asks the impossible! B2 puts the Postie under the Yeti, C5 puts the Yeti under the Goose and B4 puts the Goose under the Postie."
  expect ways(tab) == "36 ways, no way, 3 ways, 9 ways, 1 way"
  pencil(tab, "Yeti", "Maybe", "C5")
  expect dashed(tab) == ""
}

test "a dashed square keeps the tick that the prints gave it" {
  set_time_limit(120s)
  tab = open_game()
  place(tab, "Postie", "B2")
  tab.click("Pencil")
  pencil(tab, "Yeti", "Must", "C1")
  expect dashed(tab) == "C1" and has_tick(tab, "C1")
}
