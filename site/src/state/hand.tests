import test_tabs { css }
import ../rules/mat as grid { Square, column_of, name_of, row_of, square_count }
import ../testing/opening { open_game, open_with_pencil }
import ../testing/pixels { dashed, marks_of, mud_colors }
import ../testing/places { mat }
import ../testing/playing { click_square, drag, pencil, place, point, point_off_mat }
import ../testing/saves { saved_marks, saved_sheet }
import ../testing/texts { kind_in_hand, tally }

with test_tabs

test "a sweep of the pencil marks each square, and one that starts on a mark rubs out" {
  tab = open_with_pencil("drizzle-1")
  tab.click("Goose")
  drag(tab, "D2 D3 E3 D3 D4")
  expect marks_of(tab, :goose) == "Maybe D2 D3 E3 D4"
  drag(tab, "D3 E3 F3")
  expect marks_of(tab, :goose) == "Maybe D2 D4"
  expect tally(tab) == "0 of 6 placed"
  tab.click("Erase marks")
  expect marks_of(tab, :goose) == "" and tab.is_disabled("Erase marks")
}

test "a quick sweep marks the squares between one pointer event and the next" {
  tab = open_with_pencil("drizzle-1")
  tab.click("Goose")
  drag(tab, "A3 D3 G3")
  expect marks_of(tab, :goose) == "Maybe A3 B3 C3 D3 E3 F3 G3"
}

test "a stroke writes over other kinds, and one that begins on its own kind rubs out that alone" {
  set_time_limit(120s)
  tab = open_with_pencil("drizzle-1")
  pencil(tab, "Goose", "Maybe", "A4 B4 C4")
  pencil(tab, "Goose", "Can’t", "B4 C4 D4")
  expect marks_of(tab, :goose) == "Maybe A4, Can’t B4 C4 D4"
  drag(tab, "C4 A4")
  expect marks_of(tab, :goose) == "Maybe A4, Can’t D4"
  pencil(tab, "Goose", "Must", "D1")
  expect dashed(tab) == "D1"
}

test "M takes the kinds in turn, but not with the stamp in hand, and each case opens on Maybe" {
  set_time_limit(120s)
  tab = open_with_pencil("drizzle-1")
  for kind in ["Maybe", "Must", "Can’t", "Maybe"] {
    expect kind_in_hand(tab) == kind
    tab.press("m")
  }

  tab.click("Stamp")
  point(tab, "B2")
  tab.pointer_down()
  tab.press("m")
  tab.pointer_up()
  tab.click("Pencil")
  expect tally(tab) == "1 of 6 placed" and kind_in_hand(tab) == "Must"
  for button in ["Next case", "Pencil"] { tab.click(button) }
  expect kind_in_hand(tab) == "Maybe"
}

test "a stroke that M interrupts changes nothing" {
  set_time_limit(120s)
  tab = open_with_pencil("drizzle-1")
  point(tab, "A4")
  tab.pointer_down()
  tab.press("m")
  point(tab, "C4")
  tab.pointer_up()
  expect tab.is_disabled("Erase marks") and kind_in_hand(tab) == "Must"
}

test "Erase marks, Undo, Redo, another tab and Start over treat all three kinds alike" {
  set_time_limit(120s)
  (tab, other) = (open_with_pencil("drizzle-1"), open_game(address: "/?case=drizzle-1"))
  for (kind, squares) in [("Maybe", "A4 C4"), ("Must", "B4 C4"), ("Can’t", "C4")] {
    pencil(tab, "Goose", kind, squares)
  }

  all_three = "Maybe A4, Must B4, Can’t C4"
  expect marks_of(other, :goose) == all_three
  for (button, left) in [
    ("Erase marks", ""),
    ("Undo", all_three),
    ("Undo", "Maybe A4, Must B4 C4"),
    ("Redo", all_three),
  ] {
    tab.click(button)
    expect marks_of(tab, :goose) == left
  }

  for button in ["Start over", "Shake it out"] { other.click(button) }
  expect marks_of(tab, :goose) == "" and tab.is_disabled("Undo")
}

fn offset(from: Square, to: Square) -> (Int, Int) {
  (column_of(to) - column_of(from), row_of(to) - row_of(from))
}

fn king_moves(from: Square, to: Square) -> Int {
  (right, down) = offset(from, to)
  max(right.abs(), down.abs())
}

test "a sweep that jumps any way marks an unbroken, straight line from end to end" {
  set_time_limit(120s)
  tab = open_with_pencil("drizzle-1")
  for from in each(0..3)..square_count by 3 {
    to = square_count - 1 - from
    drag(tab, "{name_of(from)} {name_of(to)}")
    line = saved_marks(tab).map(mark => mark.square).sorted_by(square => king_moves(from, square))
    expect line.first() == from and line.last() == to and line.size == king_moves(from, to) + 1
    expect every i in 1..line.size { king_moves(line[i - 1], line[i]) == 1 }

    // Each mark is within half a square of where the pointer went.
    (right, down) = offset(from, to)
    for (x, y) in line.map(square => offset(from, square)) {
      expect 2 * (x * down - y * right).abs() <= king_moves(from, to)
    }

    tab.click("Erase marks")
  }
}

test "a sweep that goes round the outside of the mat marks nothing in between" {
  tab = open_with_pencil("drizzle-1")
  point(tab, "A1")
  tab.pointer_down()
  point_off_mat(tab)
  point(tab, "A5")
  tab.pointer_up()
  expect saved_marks(tab).map(mark => name_of(mark.square)) == ["A1", "A5"]
}

test "no way of placing, moving or lifting a print rubs out a mark" {
  set_time_limit(120s)
  tab = open_with_pencil("drizzle-1")
  tab.click("Goose")
  drag(tab, "D2 D3 E3 F3")
  tab.click("Stamp")
  click_square(tab, "E3")
  drag(tab, "E3 F3")
  for button in ["Turn", "Hint", "Lift", "Undo", "Show me"] { tab.click(button) }
  expect mud_colors(tab) == "....... ...G... ..GG... ...G... ......."
  point(tab, "D3")
  tab.pointer_down()
  point_off_mat(tab)
  tab.pointer_up()
  expect tally(tab) == "0 of 6 placed"
  expect marks_of(tab, :goose) == "Maybe D2 D3 E3 F3"
}

test "sweeping, rubbing out and erasing marks on a print leave it where it is" {
  tab = open_game()
  place(tab, "Goose", "D3")
  tab.click("Pencil")
  for title in ["Goose", "Yeti"] {
    tab.click(title)
    drag(tab, "D3 E3 F3")
    click_square(tab, "D3")
  }

  tab.click("Erase marks")
  expect mud_colors(tab) == "....... ....... ..GGG.. ...G... ......."
}

test "whatever is done on the mat with the pencil, no sole moves or turns, and no stroke is lost" {
  set_time_limit(120s)
  tab = open_game()
  place(tab, "Postie", "B2")
  tab.click("Pencil")

  // One of these is on the mat, and the other is still on its card.
  (title, marked) = each(("Postie", ""), ("Goose", "A4 B4 A5 B5"))
  tab.click(title)
  before = saved_sheet(tab).placed()
  for input in ["r", "x", "right click", "enter", "space", "left", "escape"] {
    point(tab, "B2")
    if input == "right click" { tab.right_click(mat()) } else { tab.press_in(mat(), input) }
    expect saved_sheet(tab).placed() == before
    expect tab.count(css(".portrait[style*=' 0deg']")) == 6
  }

  for (key, row) in [("r", 4), ("x", 5)] {
    point(tab, "A{row}")
    tab.pointer_down()
    tab.press(key)
    point(tab, "B{row}")
    tab.pointer_up()
  }

  expect saved_marks(tab).map(mark => name_of(mark.square)).join(" ") == marked
  expect saved_sheet(tab).placed() == before
}
