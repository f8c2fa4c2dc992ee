import test_tabs { wait }
import ../rules/visitors { Visitor }
import ../testing/opening { open_game, open_touch_screen, open_with_pencil }
import ../testing/pixels { bare_mat, color_on, mark_on, mud_colors }
import ../testing/places { mat, place_of }
import ../testing/playing { click_square, drag, pencil, place, point, point_off_mat, tap_square }
import ../testing/texts { readout, tally }

with test_tabs

test "a sole is stamped, dragged by any of its squares, and dragged off the mat" {
  tab = open_game()
  place(tab, "Yeti", "C2")
  expect mud_colors(tab) == ".YY.... .YY.... ..Y.... ....... ......."
  expect tally(tab) == "1 of 6 placed"
  drag(tab, "B1 E3")
  expect mud_colors(tab) == "....... ....... ....YY. ....YY. .....Y."
  point(tab, "F5")
  tab.pointer_down()
  point_off_mat(tab)
  tab.pointer_up()
  expect mud_colors(tab) == bare_mat and tally(tab) == "0 of 6 placed"
}

test "a print that's put at the edge stays whole" {
  tab = open_game()
  place(tab, "Yeti", "A5")
  expect mud_colors(tab) == "....... ....... YY..... YY..... .Y....."
}

test "a tap chooses a print, another turns it, and Lift takes it off" {
  tab = open_game()
  place(tab, "Aunt", "D2")
  place(tab, "Yeti", "G4")
  click_square(tab, "D1")
  expect mud_colors(tab) == "...A... ...A... .....YY ...A.YY ......Y"
  click_square(tab, "D2")
  click_square(tab, "D2")
  expect mud_colors(tab) == "....... ...A... .....YY ...A.YY ...A..Y"
  tab.click("Lift")
  expect mud_colors(tab) == "....... ....... .....YY .....YY ......Y"
}

test "an overlap is striped with both muds until its order is known" {
  tab = open_game()
  place(tab, "Postie", "E2")
  place(tab, "Yeti", "F2")
  _ = mud_colors(tab)
  expect color_on(tab, "E2", -26.0, -5.0) + color_on(tab, "E2", -8.0, -36.0) == "YP"
}

test "a print that's dragged off the mat keeps its facing" {
  tab = open_game()
  place(tab, "Yeti", "C2")
  tab.click("Turn")
  point(tab, "C2")
  tab.pointer_down()
  point_off_mat(tab)
  tab.pointer_up()
  click_square(tab, "F4")
  expect mud_colors(tab) == "....... ....... .....YY ....YYY ......."
}

test "choosing a sole by touch shows nothing where the finger last was" {
  tab = open_touch_screen("drizzle-1", 1280, 800)
  tab.tap("Yeti")
  tap_square(tab, "C2")
  tab.tap("Postie")
  expect mud_colors(tab) == ".YY.... .YY.... ..Y.... ....... ......."
}

test "a hint doesn't show its visitor where the finger last was" {
  set_time_limit(120s)
  tab = open_touch_screen("drizzle-1", 1280, 800)
  tab.tap("Pencil")
  tap_square(tab, "F3")
  for button in ["Stamp", "Hint"] { tab.tap(button) }
  expect mud_colors(tab) == bare_mat
}

test "once a finger has gone, a print that's taken off the mat leaves nothing behind" {
  set_time_limit(120s)
  tab = open_touch_screen("drizzle-1", 1280, 800)
  (x, y) = place_of(tab, "C2")
  if each("from the card", "on the mat") == "from the card" {
    tab.finger_down("Yeti", 20.0, 20.0)
    wait(1s)
    tab.finger_move(mat(), x, y)
  } else {
    tab.finger_down(mat(), x, y)
  }

  expect tally(tab) == "1 of 6 placed"
  ending = each("canceled", "Lift", "Undo", "Start over,Shake it out")
  if ending == "canceled" {
    tab.cancel_touch()
  } else {
    tab.finger_up()
    for button in ending.split(',') { tab.tap(button) }
  }

  expect mud_colors(tab) == bare_mat
}

test "a mouse or the arrows show faintly where the sole would land, even after a touch" {
  set_time_limit(120s)
  tab = open_touch_screen("drizzle-1", 1280, 800)
  tap_square(tab, "C2")
  tab.tap("Undo")
  if each("mouse", "arrows") == "mouse" { point(tab, "D2") } else { tab.press_in(mat(), "right") }
  expect mud_colors(tab) != bare_mat and tally(tab) == "0 of 6 placed"
}

test "on a phone, six marks on a square each show their visitor and kind, and are named below" {
  set_time_limit(120s)
  tab = open_with_pencil("shower-1")
  tab.resize(390, 800)
  kinds = ["Maybe", "Must", "Can’t", "Can’t", "Maybe", "Must"]
  for i, visitor in Visitor.all { pencil(tab, visitor.title, kinds[i], "B1") }
  for i, visitor in Visitor.all { expect mark_on(tab, visitor, "B1") == kinds[i] }
  expect readout(tab).ends_with("Maybe: Postie, Horse. Must: Aunt, Wizard. Can’t: Yeti, Goose.")
}
