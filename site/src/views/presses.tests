// A press acts only on what was under it when it began.
import random
import test_tabs { BrowserTab, css, role, wait }
import ../rules/helpers { names }
import ../rules/sheet { Sheet }
import ../rules/visitors { Visitor }
import ../testing/opening { open_game, open_touch_screen, open_with_pencil }
import ../testing/pixels { marks_of, mud_colors }
import ../testing/places { card, layout, locate, mat, place_of }
import ../testing/playing { click_square, drag, place, point, put_finger, scroll_to_end }
import ../testing/saves {
  crowded_sheet, right_sheet, saved_marks, saved_progress, saved_sheet, store_sheet, store_solved,
}
import ../testing/texts { in_hand, readout, tally }

with test_tabs

test "a button that comes under a finger isn't pressed by it" {
  set_time_limit(240s)
  tab = open_touch_screen("drizzle-1", 390, 844)
  if each("a key", "another tab") == "a key" {
    store_sheet(tab, crowded_sheet())
    tab.finger_down("Lift", 20.0, 20.0)
    tab.press("p")
    tab.finger_up()
    expect saved_marks(tab).size == 3 and tally(tab) == "3 of 6 placed"
  } else {
    put_finger(tab, "Aunt")
    store_sheet(tab, right_sheet())
    tab.finger_up()
    expect tally(tab) == "Question 1 of 4" and saved_progress(tab).missed.size == 0
  }
}

test "a second finger is ignored, and a canceled touch puts the print back" {
  tab = open_touch_screen("drizzle-1", 1280, 800)
  place(tab, "Yeti", "C2")
  (start, end, stray) = (place_of(tab, "C2"), place_of(tab, "F2"), place_of(tab, "A5"))
  tab.finger_down(mat(), start.0, start.1)
  tab.finger_move(mat(), end.0, end.1)
  tab.finger_down(mat(), stray.0, stray.1, finger: 2)
  tab.finger_up(finger: 2)
  expect mud_colors(tab) == "....YY. ....YY. .....Y. ....... ......."
  tab.cancel_touch()
  expect mud_colors(tab) == ".YY.... .YY.... ..Y.... ....... ......."
}

test "a sole can be dragged from its card, and one that's dropped short changes nothing" {
  tab = open_game()
  tab.hover("Goose")
  tab.pointer_down()
  point(tab, "F2")
  tab.pointer_up()
  expect tally(tab) == "1 of 6 placed"
  tab.drag("Goose", "Yeti")
  expect mud_colors(tab) == "....... ....GGG .....G. ....... ......."
}

test "a press that slips off a card's edge is a tap for 8 pixels, and then takes the stamp" {
  set_time_limit(120s)
  (slip, tool) = each((5.0, "Pencil"), (12.0, "Stamp"))
  tab = open_with_pencil("shower-1")
  box = tab.bounding_box(card("Horse"))
  (x, y) = (box.width / 2.0, box.height - 2.0)
  tab.point_at(card("Horse"), x, y)
  tab.pointer_down()
  tab.point_at(card("Horse"), x, y + slip)
  tab.pointer_up()
  expect in_hand(tab) == "Horse, {tool}" and saved_sheet(tab) == Sheet()
}

test "a slow tap on a card leaves the page, the pencil and the marks as they were" {
  set_time_limit(240s)
  tab = open_touch_screen("shower-1", 360, 800)
  for button in ["Pencil", "Yeti", "Fill in"] { tab.tap(button) }
  scroll_to_end(tab)
  before = layout(tab)
  for rest in [300ms, 1s] {
    tab.finger_down(card("Yeti"), 25.0, 10.0)
    wait(rest)
    tab.finger_up()
    wait(1s)
    expect in_hand(tab) == "Yeti, Pencil" and layout(tab) == before
    expect saved_marks(tab).size == 7 and tally(tab) == "0 of 6 placed"
  }

  expect marks_of(tab, :yeti) == "Maybe E3 F3 D5 E5, Must D3 D4 E4"
}

test "a mouse that slips on a card chooses its visitor, and the next sweep still marks" {
  set_time_limit(240s)
  tab = open_with_pencil("shower-1")
  (horse, x, y) = locate(tab, "Horse")
  tab.point_at(horse, x, y)
  tab.pointer_down()
  tab.point_at(horse, x + each(5.0, 20.0), y)
  tab.pointer_up()
  drag(tab, "A1 A2")
  expect tally(tab) == "0 of 6 placed" and marks_of(tab, :horse) == "Maybe A1 A2"
}

test "a quick swipe from a card scrolls, and does nothing else" {
  set_time_limit(240s)
  tab = open_touch_screen("shower-1", 360, 800)
  tab.tap("Pencil")
  scroll_to_end(tab)
  before = tab.bounding_box(mat())
  tab.finger_down(card("Wizard"), 25.0, 20.0)
  tab.finger_move(card("Wizard"), 25.0, 120.0)
  tab.finger_up()
  expect tab.bounding_box(mat()).y > before.y and in_hand(tab) == "Postie, Pencil"
}

test "any press that stays on a card chooses its visitor, and changes nothing else" {
  set_time_limit(480s)
  is_finger = each(true, false)
  tab = open_touch_screen("drizzle-1", 390, 844)
  store_sheet(tab, crowded_sheet())
  var rng = random.new(1)
  for round in 0..18 {
    tool = if round < 12 { "Pencil" } else { "Stamp" }
    if round % 12 == 0 { tab.tap(tool) }
    title = Visitor.all[(round + 1) % 6].title
    box = tab.bounding_box(card(title))

    // The card's corners are rounded off.
    (x, y) = (4.0 + rng.float() * (box.width - 8.0), 4.0 + rng.float() * (box.height - 8.0))
    rest = [0ms, 300ms, 2s][rng.below(3)]

    // A finger that goes up or down at once is scrolling.
    end_x = box.width - x
    end_y = if is_finger and rest == 0ms { y } else { box.height - y }
    if is_finger {
      tab.finger_down(card(title), x, y)
      wait(rest)
      tab.finger_move(card(title), end_x, end_y)
      tab.finger_up()
    } else {
      tab.point_at(card(title), x, y)
      tab.pointer_down()
      wait(rest)
      tab.point_at(card(title), end_x, end_y)
      tab.pointer_up()
    }

    expect in_hand(tab) == "{title}, {tool}" and saved_sheet(tab) == crowded_sheet()
  }
}

// The rest of this file is about the second half of a double click or tap, which mustn't reach what
// the first half uncovered.

fn middle_of(tab: BrowserTab, target: Str) -> (F64, F64) {
  box = tab.bounding_box(target)
  (box.x + box.width / 2.0, box.y + box.height / 2.0)
}

// Taps a point of the window, which has to be on the mat.
fn tap_mat_at(tab: BrowserTab, x: F64, y: F64) {
  box = tab.bounding_box(mat())
  tab.finger_down(mat(), x - box.x, y - box.y)
  tab.finger_up()
}

test "a double click on Shake it out leaves a bare mat" {
  set_time_limit(240s)
  tab = open_game(address: "/?case=drizzle-1")
  tab.resize(1920, 1080)
  place(tab, "Goose", "D3", turns: 1)
  tab.click("Start over")
  tab.double_click("Shake it out")
  expect tally(tab) == "0 of 6 placed"
}

test "a double tap on More visitors opens the next case with a bare mat" {
  set_time_limit(240s)
  tab = open_touch_screen("shower-1", 390, 844)
  store_solved(tab, "shower-1")
  tab.scroll_by(css(".panel"), 0.0, -5000.0)
  tab.scroll_by(mat(), 0.0, 200.0)
  (x, y) = middle_of(tab, "More visitors")
  tab.tap("More visitors")
  wait(100ms)
  tap_mat_at(tab, x, y)
  expect tab.address() == "/?case=shower-2" and tally(tab) == "0 of 6 placed"
}

test "two quick presses of Next case or Turn count as two" {
  set_time_limit(240s)
  tab = open_game(address: "/?case=drizzle-1")
  tab.double_click("Next case")
  expect tab.address() == "/?case=drizzle-3"
  tab.double_click("Turn")
  expect tab.count(css(".portrait[style*='180deg']")) == 1
}

// How long after the first press the second comes, how many pixels away, and whether that's double.
const second_presses: List<(Duration, F64, Bool)> = [
  (0ms, 0.0, true),
  (450ms, 0.0, true),
  (200ms, 20.0, true),
  (550ms, 0.0, false),
  (0ms, 30.0, false),
]

test "whichever button uncovers the mat, just a press that's both soon and near does nothing" {
  set_time_limit(480s)
  (button, is_finger) = each(("Shake it out", true), ("Cancel", false), ("More visitors", true))
  tab = open_touch_screen("drizzle-1", if button == "More visitors" { 390 } else { 700 }, 844)
  for (delay, distance, is_double) in second_presses {
    if button == "More visitors" {
      tab.visit("/?case=drizzle-1")
      store_solved(tab, "drizzle-1")
      tab.scroll_by(mat(), 0.0, 200.0)
    } else {
      store_sheet(tab, Sheet())
      tab.click("Start over")
    }

    wait(1s)
    (x, y) = middle_of(tab, button)
    if is_finger { tab.tap(button) } else { tab.click(button) }
    wait(delay)

    // An unsteady second press moves a little, too.
    box = tab.bounding_box(mat())
    (left, top) = (x - distance - box.x, y - box.y)
    if is_finger {
      tab.finger_down(mat(), left, top)
      tab.finger_move(mat(), left - 20.0, top)
      tab.finger_up()
      expect readout(tab).starts_with("A number counts") == is_double
    } else {
      tab.point_at(mat(), left, top)
      tab.pointer_down()
      tab.point_at(mat(), left - 20.0, top)
      tab.pointer_up()
    }

    expect tally(tab) == if is_double { "0 of 6 placed" } else { "1 of 6 placed" }
  }
}

test "a print that's just been dragged from its card can be tapped at once" {
  set_time_limit(240s)
  tab = open_game()
  tab.hover("Goose")
  tab.pointer_down()
  point(tab, "D3")
  tab.pointer_up()
  click_square(tab, "D3")
  expect saved_sheet(tab).print_of(:goose)?.facing == :right
}

test "a double click outside How to play only closes it, and a later click stamps" {
  set_time_limit(120s)
  tab = open_game()
  tab.click("How to play")
  expect tab.count(role(:dialog)) == 1
  (x, y) = place_of(tab, "A3")
  (box, help) = (tab.bounding_box(mat()), tab.bounding_box(role(:dialog)))
  expect box.x + x < help.x
  tab.point_at(role(:dialog), box.x + x - help.x, box.y + y - help.y)
  tab.double_click(role(:dialog))
  expect tab.count(role(:dialog)) == 0 and tally(tab) == "0 of 6 placed"
  wait(1s)
  tab.pointer_down()
  tab.pointer_up()
  expect tally(tab) == "1 of 6 placed"
  expect saved_sheet(tab).print_of(:postie).map(print => names(print.squares()))
    == "A2 B2 A3 B3 A4 A5 B5"
}

test "a card ignores the second half of a double click, even if it's dragged away" {
  set_time_limit(120s)
  tab = open_with_pencil("shower-1")
  box = tab.bounding_box(card("Yeti"))
  tab.click("How to play")
  help = tab.bounding_box(role(:dialog))
  tab.point_at(role(:dialog), box.x + 20.0 - help.x, box.y + 20.0 - help.y)
  if each("still", "dragged") == "still" {
    tab.double_click(role(:dialog))
  } else {
    tab.pointer_down()
    tab.pointer_up()
    tab.pointer_down()
    point(tab, "C2")
    tab.pointer_up()
  }

  expect tab.count(role(:dialog)) == 0
  expect in_hand(tab) == "Postie, Pencil" and tally(tab) == "0 of 6 placed"
}
