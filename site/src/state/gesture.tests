// What the stamp and the pencil do on the mat.
import test_tabs { wait }
import ../rules/mat as grid { Square, column_of, name_of, row_of, square_count }
import ../testing/opening { open_game, open_touch_screen, open_with_pencil }
import ../testing/pixels { bare_mat, dashed, marks_of, mud_colors }
import ../testing/places { mat, place_of }
import ../testing/playing { click_square, drag, pencil, place, point, point_off_mat, tap_square }
import ../testing/saves { saved_marks }
import ../testing/texts { tally }

with test_tabs

test "a sole is stamped, dragged by any of its squares, and dragged off the mat" {
  tab = open_game()
  place(tab, "Yeti", "C2")
  expect mud_colors(tab) == ".YY.... .YY.... ..Y.... ....... ......."
  expect tally(tab) == "1 of 6 placed"
  drag(tab, "B1 E3")
  expect mud_colors(tab) == "....... ....... ....YY. ....YY. .....Y."
  point(tab, "F5")
  tab.pointer_down()
  point_off_mat(tab)
  tab.pointer_up()
  expect mud_colors(tab) == bare_mat and tally(tab) == "0 of 6 placed"
}

test "a print that's put at the edge stays whole" {
  tab = open_game()
  place(tab, "Yeti", "A5")
  expect mud_colors(tab) == "....... ....... YY..... YY..... .Y....."
}

test "a tap chooses a print, another turns it, and Lift takes it off" {
  tab = open_game()
  place(tab, "Aunt", "D2")
  place(tab, "Yeti", "G4")
  click_square(tab, "D1")
  expect mud_colors(tab) == "...A... ...A... .....YY ...A.YY ......Y"
  click_square(tab, "D2")
  click_square(tab, "D2")
  expect mud_colors(tab) == "....... ...A... .....YY ...A.YY ...A..Y"
  tab.click("Lift")
  expect mud_colors(tab) == "....... ....... .....YY .....YY ......Y"
}

test "a print that's dragged off the mat keeps its facing" {
  tab = open_game()
  place(tab, "Yeti", "C2")
  tab.click("Turn")
  point(tab, "C2")
  tab.pointer_down()
  point_off_mat(tab)
  tab.pointer_up()
  click_square(tab, "F4")
  expect mud_colors(tab) == "....... ....... .....YY ....YYY ......."
}

test "choosing a sole by touch shows nothing where the finger last was" {
  tab = open_touch_screen("drizzle-1", 1280, 800)
  tab.tap("Yeti")
  tap_square(tab, "C2")
  tab.tap("Postie")
  expect mud_colors(tab) == ".YY.... .YY.... ..Y.... ....... ......."
}

test "a hint doesn't show its visitor where the finger last was" {
  set_time_limit(120s)
  tab = open_touch_screen("drizzle-1", 1280, 800)
  tab.tap("Pencil")
  tap_square(tab, "F3")
  for button in ["Stamp", "Hint"] { tab.tap(button) }
  expect mud_colors(tab) == bare_mat
}

test "once a finger has gone, a print that's taken off the mat leaves nothing behind" {
  set_time_limit(120s)
  tab = open_touch_screen("drizzle-1", 1280, 800)
  (x, y) = place_of(tab, "C2")
  if each("from the card", "on the mat") == "from the card" {
    tab.finger_down("Yeti", 20.0, 20.0)
    wait(1s)
    tab.finger_move(mat(), x, y)
  } else {
    tab.finger_down(mat(), x, y)
  }

  expect tally(tab) == "1 of 6 placed"
  ending = each("canceled", "Lift", "Undo", "Start over,Shake it out")
  if ending == "canceled" {
    tab.cancel_touch()
  } else {
    tab.finger_up()
    for button in ending.split(',') { tab.tap(button) }
  }

  expect mud_colors(tab) == bare_mat
}

test "a mouse or the arrows show faintly where the sole would land, even after a touch" {
  set_time_limit(120s)
  tab = open_touch_screen("drizzle-1", 1280, 800)
  tap_square(tab, "C2")
  tab.tap("Undo")
  if each("mouse", "arrows") == "mouse" { point(tab, "D2") } else { tab.press_in(mat(), "right") }
  expect mud_colors(tab) != bare_mat and tally(tab) == "0 of 6 placed"
}

// The rest of this file is about strokes of the pencil.

test "a sweep of the pencil marks each square, and one that starts on a mark rubs out" {
  tab = open_with_pencil("drizzle-1")
  tab.click("Goose")
  drag(tab, "D2 D3 E3 D3 D4")
  expect marks_of(tab, :goose) == "Maybe D2 D3 E3 D4"
  drag(tab, "D3 E3 F3")
  expect marks_of(tab, :goose) == "Maybe D2 D4"
  expect tally(tab) == "0 of 6 placed"
  tab.click("Erase marks")
  expect marks_of(tab, :goose) == "" and tab.is_disabled("Erase marks")
}

test "a quick sweep marks the squares between one pointer event and the next" {
  tab = open_with_pencil("drizzle-1")
  tab.click("Goose")
  drag(tab, "A3 D3 G3")
  expect marks_of(tab, :goose) == "Maybe A3 B3 C3 D3 E3 F3 G3"
}

test "a stroke writes over other kinds, and one that begins on its own kind rubs out that alone" {
  set_time_limit(120s)
  tab = open_with_pencil("drizzle-1")
  pencil(tab, "Goose", "Maybe", "A4 B4 C4")
  pencil(tab, "Goose", "Can’t", "B4 C4 D4")
  expect marks_of(tab, :goose) == "Maybe A4, Can’t B4 C4 D4"
  drag(tab, "C4 A4")
  expect marks_of(tab, :goose) == "Maybe A4, Can’t D4"
  pencil(tab, "Goose", "Must", "D1")
  expect dashed(tab) == "D1"
}

fn offset(from: Square, to: Square) -> (Int, Int) {
  (column_of(to) - column_of(from), row_of(to) - row_of(from))
}

fn king_moves(from: Square, to: Square) -> Int {
  (right, down) = offset(from, to)
  max(right.abs(), down.abs())
}

test "a sweep that jumps any way marks an unbroken, straight line from end to end" {
  set_time_limit(120s)
  tab = open_with_pencil("drizzle-1")
  for from in each(0..3)..square_count by 3 {
    to = square_count - 1 - from
    drag(tab, "{name_of(from)} {name_of(to)}")
    line = saved_marks(tab).map(mark => mark.square).sorted_by(square => king_moves(from, square))
    expect line.first() == from and line.last() == to and line.size == king_moves(from, to) + 1
    expect every i in 1..line.size { king_moves(line[i - 1], line[i]) == 1 }

    // Each mark is within half a square of where the pointer went.
    (right, down) = offset(from, to)
    for (x, y) in line.map(square => offset(from, square)) {
      expect 2 * (x * down - y * right).abs() <= king_moves(from, to)
    }

    tab.click("Erase marks")
  }
}

test "a sweep that goes round the outside of the mat marks nothing in between" {
  tab = open_with_pencil("drizzle-1")
  point(tab, "A1")
  tab.pointer_down()
  point_off_mat(tab)
  point(tab, "A5")
  tab.pointer_up()
  expect saved_marks(tab).map(mark => name_of(mark.square)) == ["A1", "A5"]
}

test "no way of placing, moving or lifting a print rubs out a mark" {
  set_time_limit(120s)
  tab = open_with_pencil("drizzle-1")
  tab.click("Goose")
  drag(tab, "D2 D3 E3 F3")
  tab.click("Stamp")
  click_square(tab, "E3")
  drag(tab, "E3 F3")
  for button in ["Turn", "Hint", "Lift", "Undo", "Show me"] { tab.click(button) }
  expect mud_colors(tab) == "....... ...G... ..GG... ...G... ......."
  point(tab, "D3")
  tab.pointer_down()
  point_off_mat(tab)
  tab.pointer_up()
  expect tally(tab) == "0 of 6 placed"
  expect marks_of(tab, :goose) == "Maybe D2 D3 E3 F3"
}

test "sweeping, rubbing out and erasing marks on a print leave it where it is" {
  tab = open_game()
  place(tab, "Goose", "D3")
  tab.click("Pencil")
  for title in ["Goose", "Yeti"] {
    tab.click(title)
    drag(tab, "D3 E3 F3")
    click_square(tab, "D3")
  }

  tab.click("Erase marks")
  expect mud_colors(tab) == "....... ....... ..GGG.. ...G... ......."
}
