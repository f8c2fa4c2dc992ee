import test_tabs
import ../testing/opening { open_game }
import ../testing/pixels { mud_colors }
import ../testing/places { mat }
import ../testing/texts { readout }

with test_tabs

test "a print can be placed, moved, marked and lifted by keys alone" {
  tab = open_game()
  tab.focus(mat())
  for key in ["3", "r", "up", "enter", "right", "right", "down", "enter"] { tab.press(key) }
  expect mud_colors(tab) == "....... ....... .....YY ....YYY ......."
  for key in ["x", "p", "space"] { tab.press(key) }
  expect readout(tab) == "F4: “Trodden on once, which was plenty.” Maybe: Yeti."
}
