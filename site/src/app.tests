import test_tabs { role }
import ./testing/opening { open_game }
import ./testing/pixels { clue_colors, has_tick, red_frames }
import ./testing/places { mat }
import ./testing/playing { place, place_all_but_aunt, point }
import ./testing/texts { readout, speech, tally }

with test_tabs

test "the mat shows the first case's colors and counts, each on its own square" {
  expect clue_colors(open_game()) == "HP#.... .PWG... HPW###Y .##.### ..#..A."
}

test "the mat complains of a bad print until it's lifted" {
  tab = open_game()
  place(tab, "Goose", "F1")
  expect speech(tab).starts_with("Get off F1!")
  tab.click("Lift")
  expect speech(tab).starts_with("Six visitors")
}

test "with six prints down and one wrong, the mat speaks of a square that it frames in red" {
  set_time_limit(120s)
  tab = open_game()
  place(tab, "Aunt", "E5", turns: 3)
  place_all_but_aunt(tab)
  expect tally(tab) == "6 of 6 placed" and speech(tab).starts_with("C5 was trodden on once, and")
  expect red_frames(tab) == "....... ....... ....... ....... ..!.!!!"
}

test "during a drag the red squares follow the print, and the words wait for the drop" {
  set_time_limit(120s)
  tab = open_game()
  place(tab, "Goose", "D3", turns: 1)
  tab.pointer_down()
  point(tab, "F2")
  expect red_frames(tab) == ".....!. ...!!!. ....... ....... ......."
  expect speech(tab).ends_with("No objections so far.")
  tab.pointer_up()
  expect speech(tab).starts_with("Get off F1!")
}

test "two paradoxes are both red, and the mat speaks of one" {
  set_time_limit(120s)
  tab = open_game(address: "/?case=downpour-51")
  place(tab, "Aunt", "C1", turns: 3)
  place(tab, "Goose", "D1")
  place(tab, "Postie", "C5", turns: 3)
  place(tab, "Wizard", "E5", turns: 3)
  expect red_frames(tab) == "..!.!.. ....... ....... ....... ...!!.."
  expect speech(tab)
    == "Impossible! E5 puts the Postie under the Wizard and D5 puts the Wizard under the Postie. Somebody had to be first."
  tab.click("Lift")
  expect red_frames(tab) == "..!.!.. ....... ....... ....... ......."
}

test "a square that repeats a paradox's step is red, and one that only leads out keeps its tick" {
  set_time_limit(120s)
  tab = open_game(address: "/?case=downpour-6")
  place(tab, "Postie", "C4", turns: 1)
  place(tab, "Goose", "C4", turns: 2)
  place(tab, "Wizard", "B5", turns: 3)
  expect red_frames(tab) == "....... ....... ....... .!!!... ......."
  expect has_tick(tab, "C5") and not has_tick(tab, "C4")
}

test "pointing at a square puts its clue into words" {
  tab = open_game()
  place(tab, "Postie", "B2")
  point(tab, "D3")
  expect readout(tab) == "D3: “Trodden on twice. The indignity!”"
  point(tab, "C2")
  expect readout(tab)
    == "C2: “The Wizard was here last. Look at this purple bog ooze!” You have the Postie here."
}

test "keys don't reach the mat while the rules are open" {
  tab = open_game()
  place(tab, "Postie", "B2")
  tab.click("How to play")
  expect tab.has_text(role(:dialog), "one whole print")
  tab.press("x")
  tab.click("Got it")
  expect tab.count(role(:dialog)) == 0 and tab.is_enabled("Lift")
}

test "the rules explain the pencil, and list its keys" {
  tab = open_game()
  for button in ["How to play", "Keys"] { tab.click(button) }
  for words in [
    "Maybe.", "Must.", "Can’t.", "Ways to stand", "Fill in gives", "dashed frame", "false Must",
    "next kind of mark", "Fill in the chosen", "clears their marks off the mat",
  ] {
    expect tab.has_text(role(:dialog), words)
  }
}

test "a phone on its side can show the whole mat" {
  tab = open_game()
  tab.resize(667, 375)
  expect tab.bounding_box(mat()).height < 375.0
}

test "on any screen, either way up, the mat fits across and leaves a finger room to scroll by" {
  set_time_limit(120s)
  tab = open_game()
  finger = 44.0
  for (short, long) in [
    (280, 568), (320, 568), (360, 640), (375, 667), (390, 844), (430, 932), (540, 720), (768, 1024),
  ] {
    for (width, height) in [(short, long), (long, short)] {
      tab.resize(width, height)
      box = tab.bounding_box(mat())
      beside = F64(width) - box.x - box.width
      expect box.x >= 0.0 and beside >= 0.0
      expect beside >= finger or F64(height) - box.height >= finger
    }
  }
}

test "random clicks and keys break nothing" {
  set_time_limit(480s)
  tab = open_game()
  tab.run_random_steps(80)
  expect not speech(tab).is_empty()
}
