import test_tabs { role, wait }
import ../rules/helpers { names }
import ../rules/sheet { Sheet }
import ../testing/opening { open_game, open_with_pencil }
import ../testing/places { card, mat, place_of }
import ../testing/playing { point }
import ../testing/saves { saved_sheet }
import ../testing/texts { in_hand, tally }

with test_tabs

test "a press that slips off a card's edge is a tap for 8 pixels, and then takes the stamp" {
  set_time_limit(120s)
  (slip, tool) = each((5.0, "Pencil"), (12.0, "Stamp"))
  tab = open_with_pencil("shower-1")
  box = tab.bounding_box(card("Horse"))
  (x, y) = (box.width / 2.0, box.height - 2.0)
  tab.point_at(card("Horse"), x, y)
  tab.pointer_down()
  tab.point_at(card("Horse"), x, y + slip)
  tab.pointer_up()
  expect in_hand(tab) == "Horse, {tool}" and saved_sheet(tab) == Sheet()
}

test "a double click outside How to play only closes it, and a later click stamps" {
  set_time_limit(120s)
  tab = open_game()
  tab.click("How to play")
  expect tab.count(role(:dialog)) == 1
  (x, y) = place_of(tab, "A3")
  (box, help) = (tab.bounding_box(mat()), tab.bounding_box(role(:dialog)))
  expect box.x + x < help.x
  tab.point_at(role(:dialog), box.x + x - help.x, box.y + y - help.y)
  tab.double_click(role(:dialog))
  expect tab.count(role(:dialog)) == 0 and tally(tab) == "0 of 6 placed"
  wait(1s)
  tab.pointer_down()
  tab.pointer_up()
  expect tally(tab) == "1 of 6 placed"
  expect saved_sheet(tab).print_of(:postie).map(print => names(print.squares()))
    == "A2 B2 A3 B3 A4 A5 B5"
}

test "a card ignores the second half of a double click, even if it's dragged away" {
  set_time_limit(120s)
  tab = open_with_pencil("shower-1")
  box = tab.bounding_box(card("Yeti"))
  tab.click("How to play")
  help = tab.bounding_box(role(:dialog))
  tab.point_at(role(:dialog), box.x + 20.0 - help.x, box.y + 20.0 - help.y)
  if each("still", "dragged") == "still" {
    tab.double_click(role(:dialog))
  } else {
    tab.pointer_down()
    tab.pointer_up()
    tab.pointer_down()
    point(tab, "C2")
    tab.pointer_up()
  }

  expect tab.count(role(:dialog)) == 0
  expect in_hand(tab) == "Postie, Pencil" and tally(tab) == "0 of 6 placed"
}
