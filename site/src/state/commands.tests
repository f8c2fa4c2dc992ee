import test_tabs { css }
import ../rules/mat as grid { name_of }
import ../testing/opening { open_game, open_with_pencil }
import ../testing/pixels { all_marks, marks_of, mud_colors }
import ../testing/places { mat }
import ../testing/playing { drag, pencil, place, point }
import ../testing/saves { saved_marks, saved_progress, saved_sheet }
import ../testing/texts { kind_in_hand, tally, ways }

with test_tabs

test "a right click turns the chosen print, Ctrl+Z turns it back and Ctrl+Shift+Z turns it again" {
  set_time_limit(120s)
  tab = open_game()
  (stamped, turned) =
    ("....... ....... ..GGG.. ...G... .......", "....... ...G... ..GG... ...G... .......")
  place(tab, "Goose", "D3")
  expect mud_colors(tab) == stamped
  point(tab, "G5")
  tab.right_click(mat())
  expect mud_colors(tab) == turned
  tab.press("ctrl+z")
  expect mud_colors(tab) == stamped and tab.is_enabled("Redo")
  tab.press("ctrl+shift+z")
  expect mud_colors(tab) == turned and tab.is_disabled("Redo")
}

test "a print can be turned while it's carried" {
  tab = open_game()
  place(tab, "Yeti", "C2")
  tab.pointer_down()
  point(tab, "F4")
  tab.press("r")
  tab.pointer_up()
  expect mud_colors(tab) == "....... ....... .....YY ....YYY ......."
}

test "a drag that a key interrupts changes nothing" {
  tab = open_game()
  place(tab, "Yeti", "C2")
  tab.pointer_down()
  point(tab, "F3")
  tab.press(each("escape", "5", "p"))
  tab.pointer_up()
  tab.hover("Undo")
  expect mud_colors(tab) == ".YY.... .YY.... ..Y.... ....... ......."
}

test "R, X and a right click leave a print alone while the pencil is in hand" {
  set_time_limit(120s)
  tab = open_game()
  place(tab, "Postie", "B2")
  tab.click("Pencil")
  for input in ["r", "x", "right click"] {
    point(tab, "D4")
    if input == "right click" { tab.right_click(mat()) } else { tab.press(input) }
    expect mud_colors(tab) == ".PP.... .PP.... .P..... .PP.... ......."
    expect tab.is_disabled("Erase marks")
  }

  tab.click("Undo")
  expect tally(tab) == "0 of 6 placed"
  tab.hover("Goose")
  tab.pointer_down()
  point(tab, "F2")
  tab.pointer_up()
  expect mud_colors(tab) == "....... ....GGG .....G. ....... ......."
  expect tab.attribute("Stamp", "aria-pressed") == "true"
}

test "whatever is done on the mat with the pencil, no sole moves or turns, and no stroke is lost" {
  set_time_limit(120s)
  tab = open_game()
  place(tab, "Postie", "B2")
  tab.click("Pencil")

  // One of these is on the mat, and the other is still on its card.
  (title, marked) = each(("Postie", ""), ("Goose", "A4 B4 A5 B5"))
  tab.click(title)
  before = saved_sheet(tab).placed()
  for input in ["r", "x", "right click", "enter", "space", "left", "escape"] {
    point(tab, "B2")
    if input == "right click" { tab.right_click(mat()) } else { tab.press_in(mat(), input) }
    expect saved_sheet(tab).placed() == before
    expect tab.count(css(".portrait[style*=' 0deg']")) == 6
  }

  for (key, row) in [("r", 4), ("x", 5)] {
    point(tab, "A{row}")
    tab.pointer_down()
    tab.press(key)
    point(tab, "B{row}")
    tab.pointer_up()
  }

  expect saved_marks(tab).map(mark => name_of(mark.square)).join(" ") == marked
  expect saved_sheet(tab).placed() == before
}

test "M takes the kinds in turn, but not with the stamp in hand, and each case opens on Maybe" {
  set_time_limit(120s)
  tab = open_with_pencil("drizzle-1")
  for kind in ["Maybe", "Must", "Can’t", "Maybe"] {
    expect kind_in_hand(tab) == kind
    tab.press("m")
  }

  tab.click("Stamp")
  point(tab, "B2")
  tab.pointer_down()
  tab.press("m")
  tab.pointer_up()
  tab.click("Pencil")
  expect tally(tab) == "1 of 6 placed" and kind_in_hand(tab) == "Must"
  for button in ["Next case", "Pencil"] { tab.click(button) }
  expect kind_in_hand(tab) == "Maybe"
}

test "a stroke that M interrupts changes nothing" {
  set_time_limit(120s)
  tab = open_with_pencil("drizzle-1")
  point(tab, "A4")
  tab.pointer_down()
  tab.press("m")
  point(tab, "C4")
  tab.pointer_up()
  expect tab.is_disabled("Erase marks") and kind_in_hand(tab) == "Must"
}

test "Fill in writes Musts and Maybes, and is one step of Undo unless it changes nothing" {
  set_time_limit(120s)
  tab = open_with_pencil("shower-1")
  pencil(tab, "Wizard", "Maybe", "G5")
  tab.click("Fill in")
  expect marks_of(tab, :wizard) == "Maybe B1 D1 E1 B2 E2 B3, Must C1"
  pencil(tab, "Wizard", "Must", "B3")
  expect ways(tab).ends_with(", 1 way")
  tab.press("f")
  tab.click("Fill in")
  expect marks_of(tab, :wizard) == "Must B1 C1 B2 B3" and tally(tab) == "0 of 6 placed"
  tab.click("Undo")
  expect marks_of(tab, :wizard) == "Maybe B1 D1 E1 B2 E2, Must C1 B3"
  expect saved_progress(tab).hints_taken == 0
}

test "F does nothing in a Drizzle or with the stamp in hand, even to a gesture" {
  set_time_limit(120s)
  (case, tool) = each(("drizzle-1", "Pencil"), ("shower-1", "Stamp"))
  tab = open_game(address: "/?case={case}")
  tab.click(tool)
  tab.press("f")
  expect not tab.is_visible("Fill in") and tab.is_disabled("Undo")
  point(tab, "B2")
  tab.pointer_down()
  tab.press("f")
  tab.pointer_up()
  tab.click("Undo")
  expect tab.is_disabled("Undo")
}

test "F calls a stroke off, and fills in as if it had never begun" {
  set_time_limit(120s)
  tab = open_with_pencil("shower-1")
  for button in ["Wizard", "Can’t"] { tab.click(button) }
  point(tab, "A1")
  tab.pointer_down()
  point(tab, "A2")
  expect all_marks(tab) == "Wizard: Can’t A1 A2"
  tab.press("f")
  point(tab, "A3")
  tab.pointer_up()
  expect all_marks(tab) == "Wizard: Maybe B1 D1 E1 B2 E2 B3, Must C1"
  tab.click("Undo")
  expect all_marks(tab) == "" and tab.is_disabled("Undo")
}

test "a whole drag is one step to undo, and one that ends where it began is none" {
  set_time_limit(120s)
  tab = open_game()
  place(tab, "Yeti", "C2")
  drag(tab, "C2 D2 E2 F2")
  drag(tab, "F2 F3 F2")
  tab.click("Undo")
  expect mud_colors(tab) == ".YY.... .YY.... ..Y.... ....... ......."
  tab.press("ctrl+z")
  expect tally(tab) == "0 of 6 placed" and tab.is_disabled("Undo")
  tab.click("Redo")
  tab.click("Redo")
  expect mud_colors(tab) == "....YY. ....YY. .....Y. ....... ......." and tab.is_disabled("Redo")
}

test "Erase marks, Undo, Redo, another tab and Start over treat all three kinds alike" {
  set_time_limit(120s)
  (tab, other) = (open_with_pencil("drizzle-1"), open_game(address: "/?case=drizzle-1"))
  for (kind, squares) in [("Maybe", "A4 C4"), ("Must", "B4 C4"), ("Can’t", "C4")] {
    pencil(tab, "Goose", kind, squares)
  }

  all_three = "Maybe A4, Must B4, Can’t C4"
  expect marks_of(other, :goose) == all_three
  for (button, left) in [
    ("Erase marks", ""),
    ("Undo", all_three),
    ("Undo", "Maybe A4, Must B4 C4"),
    ("Redo", all_three),
  ] {
    tab.click(button)
    expect marks_of(tab, :goose) == left
  }

  for button in ["Start over", "Shake it out"] { other.click(button) }
  expect marks_of(tab, :goose) == "" and tab.is_disabled("Undo")
}
