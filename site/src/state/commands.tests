import test_tabs
import ../testing/opening { open_game, open_with_pencil }
import ../testing/pixels { all_marks, marks_of, mud_colors }
import ../testing/places { mat }
import ../testing/playing { drag, pencil, place, point }
import ../testing/saves { saved_progress }
import ../testing/texts { readout, tally, ways }

with test_tabs

test "a print can be placed, moved, marked and lifted by keys alone" {
  tab = open_game()
  tab.focus(mat())
  for key in ["3", "r", "up", "enter", "right", "right", "down", "enter"] { tab.press(key) }
  expect mud_colors(tab) == "....... ....... .....YY ....YYY ......."
  for key in ["x", "p", "space"] { tab.press(key) }
  expect readout(tab) == "F4: “Trodden on once, which was plenty.” Maybe: Yeti."
}

test "a whole drag is one step to undo, and one that ends where it began is none" {
  tab = open_game()
  place(tab, "Yeti", "C2")
  drag(tab, "C2 D2 E2 F2")
  drag(tab, "F2 F3 F2")
  tab.click("Undo")
  expect mud_colors(tab) == ".YY.... .YY.... ..Y.... ....... ......."
  tab.press("ctrl+z")
  expect tally(tab) == "0 of 6 placed" and tab.is_disabled("Undo")
  tab.click("Redo")
  tab.click("Redo")
  expect mud_colors(tab) == "....YY. ....YY. .....Y. ....... ......." and tab.is_disabled("Redo")
}

test "a drag that a key interrupts changes nothing" {
  tab = open_game()
  place(tab, "Yeti", "C2")
  tab.pointer_down()
  point(tab, "F3")
  tab.press(each("escape", "5", "p"))
  tab.pointer_up()
  tab.hover("Undo")
  expect mud_colors(tab) == ".YY.... .YY.... ..Y.... ....... ......."
}

test "a print can be turned while it's carried" {
  tab = open_game()
  place(tab, "Yeti", "C2")
  tab.pointer_down()
  point(tab, "F4")
  tab.press("r")
  tab.pointer_up()
  expect mud_colors(tab) == "....... ....... .....YY ....YYY ......."
}

test "R, X and a right click leave a print alone while the pencil is in hand" {
  set_time_limit(120s)
  tab = open_game()
  place(tab, "Postie", "B2")
  tab.click("Pencil")
  for input in ["r", "x", "right click"] {
    point(tab, "D4")
    if input == "right click" { tab.right_click(mat()) } else { tab.press(input) }
    expect mud_colors(tab) == ".PP.... .PP.... .P..... .PP.... ......."
    expect tab.is_disabled("Erase marks")
  }

  tab.click("Undo")
  expect tally(tab) == "0 of 6 placed"
  tab.hover("Goose")
  tab.pointer_down()
  point(tab, "F2")
  tab.pointer_up()
  expect mud_colors(tab) == "....... ....GGG .....G. ....... ......."
  expect tab.attribute("Stamp", "aria-pressed") == "true"
}

test "a right click turns the chosen print, Ctrl+Z turns it back and Ctrl+Shift+Z turns it again" {
  set_time_limit(120s)
  tab = open_game()
  (stamped, turned) =
    ("....... ....... ..GGG.. ...G... .......", "....... ...G... ..GG... ...G... .......")
  place(tab, "Goose", "D3")
  expect mud_colors(tab) == stamped
  point(tab, "G5")
  tab.right_click(mat())
  expect mud_colors(tab) == turned
  tab.press("ctrl+z")
  expect mud_colors(tab) == stamped and tab.is_enabled("Redo")
  tab.press("ctrl+shift+z")
  expect mud_colors(tab) == turned and tab.is_disabled("Redo")
}

test "F calls a stroke off, and fills in as if it had never begun" {
  set_time_limit(120s)
  tab = open_with_pencil("shower-1")
  for button in ["Wizard", "Can’t"] { tab.click(button) }
  point(tab, "A1")
  tab.pointer_down()
  point(tab, "A2")
  expect all_marks(tab) == "Wizard: Can’t A1 A2"
  tab.press("f")
  point(tab, "A3")
  tab.pointer_up()
  expect all_marks(tab) == "Wizard: Maybe B1 D1 E1 B2 E2 B3, Must C1"
  tab.click("Undo")
  expect all_marks(tab) == "" and tab.is_disabled("Undo")
}

test "Fill in writes Musts and Maybes, and is one step of Undo unless it changes nothing" {
  set_time_limit(120s)
  tab = open_with_pencil("shower-1")
  pencil(tab, "Wizard", "Maybe", "G5")
  tab.click("Fill in")
  expect marks_of(tab, :wizard) == "Maybe B1 D1 E1 B2 E2 B3, Must C1"
  pencil(tab, "Wizard", "Must", "B3")
  expect ways(tab).ends_with(", 1 way")
  tab.press("f")
  tab.click("Fill in")
  expect marks_of(tab, :wizard) == "Must B1 C1 B2 B3" and tally(tab) == "0 of 6 placed"
  tab.click("Undo")
  expect marks_of(tab, :wizard) == "Maybe B1 D1 E1 B2 E2, Must C1 B3"
  expect saved_progress(tab).hints_taken == 0
}

test "F does nothing in a Drizzle or with the stamp in hand, even to a gesture" {
  set_time_limit(120s)
  (case, tool) = each(("drizzle-1", "Pencil"), ("shower-1", "Stamp"))
  tab = open_game(address: "/?case={case}")
  tab.click(tool)
  tab.press("f")
  expect not tab.is_visible("Fill in") and tab.is_disabled("Undo")
  point(tab, "B2")
  tab.pointer_down()
  tab.press("f")
  tab.pointer_up()
  tab.click("Undo")
  expect tab.is_disabled("Undo")
}
