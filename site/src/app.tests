import test_tabs
import ./testing/opening { open_game }
import ./testing/pixels { clue_colors, has_tick, red_frames }
import ./testing/playing { place, point }
import ./testing/texts { speech }

with test_tabs

test "the mat shows the first case's colors and counts, each on its own square" {
  expect clue_colors(open_game()) == "HP#.... .PWG... HPW###Y .##.### ..#..A."
}

test "during a drag the red squares follow the print, and the words wait for the drop" {
  set_time_limit(120s)
  tab = open_game()
  place(tab, "Goose", "D3", turns: 1)
  tab.pointer_down()
  point(tab, "F2")
  expect red_frames(tab) == ".....!. ...!!!. ....... ....... ......."
  expect speech(tab).ends_with("No objections so far.")
  tab.pointer_up()
  expect speech(tab).starts_with("Get off F1!")
}

test "two paradoxes are both red, and the mat speaks of one" {
  set_time_limit(120s)
  tab = open_game(address: "/?case=downpour-51")
  place(tab, "Aunt", "C1", turns: 3)
  place(tab, "Goose", "D1")
  place(tab, "Postie", "C5", turns: 3)
  place(tab, "Wizard", "E5", turns: 3)
  expect red_frames(tab) == "..!.!.. ....... ....... ....... ...!!.."
  expect speech(tab)
    == "Impossible! E5 puts the Postie under the Wizard and D5 puts the Wizard under the Postie. Somebody had to be first."
  tab.click("Lift")
  expect red_frames(tab) == "..!.!.. ....... ....... ....... ......."
}

test "a square that repeats a paradox's step is red, and one that only leads out keeps its tick" {
  set_time_limit(120s)
  tab = open_game(address: "/?case=downpour-6")
  place(tab, "Postie", "C4", turns: 1)
  place(tab, "Goose", "C4", turns: 2)
  place(tab, "Wizard", "B5", turns: 3)
  expect red_frames(tab) == "....... ....... ....... .!!!... ......."
  expect has_tick(tab, "C5") and not has_tick(tab, "C4")
}

test "random clicks and keys break nothing" {
  set_time_limit(480s)
  tab = open_game()
  tab.run_random_steps(80)
  expect not speech(tab).is_empty()
}
