// A press acts on what was under it when it began, and that stays put until it's let go.
import random
import test_tabs { BoundingBox, BrowserTab, css, wait }
import ./rules/helpers { mark, names, print_at, sheet_of }
import ./rules/sheet { Sheet }
import ./rules/visitors { Visitor }
import ./testing/opening { open_touch_screen, open_with_pencil }
import ./testing/pixels { marks_of }
import ./testing/places { card, mat, place_of }
import ./testing/playing { answer_all, drag, place, scroll_to_end, tap_square }
import ./testing/saves { right_sheet, saved_marks, saved_progress, saved_sheet, store_sheet }
import ./testing/texts { in_hand, readout, tally }

with test_tabs

test "a tap at the foot of a card chooses its visitor, while the line under the mat is long" {
  set_time_limit(240s)
  (width, height) = each((390, 844), (360, 800))
  tab = open_touch_screen("shower-1", width, height)
  place(tab, "Goose", "G2", turns: 1)
  for button in ["Pencil", "Postie", "Fill in", "Horse", "Fill in", "Can’t"] { tab.tap(button) }
  for title in ["Aunt", "Yeti", "Wizard"] {
    tab.tap(title)
    tap_square(tab, "F2")
  }

  expect saved_marks(tab).size == 24 and readout(tab).ends_with("Can’t: Aunt, Yeti, Wizard.")
  box = tab.bounding_box(card("Horse"))
  tab.finger_down(card("Horse"), box.width / 2.0, box.height - each(3.0, 10.0))
  tab.finger_up()
  expect saved_marks(tab).size == 24
  expect in_hand(tab) == "Horse, Pencil"
}

// Everyone is on C2, whose words are then about the longest that there are.
fn crowded_sheet() -> Sheet {
  var sheet = sheet_of([Visitor.postie, :aunt, :yeti].map(it => print_at(it, "C2", :door)))
  mark(edit sheet, :goose, :maybe, "C2")
  mark(edit sheet, :horse, :must, "C2")
  mark(edit sheet, :wizard, :cant, "C2")
  sheet
}

// Where the mat, the cards and the panel's last row of buttons are.
fn layout(tab: BrowserTab) -> List<BoundingBox> {
  tab.bounding_boxes(css("#mat, .guest, .panel > :last-child button"))
}

// A spot is a square, the mat's border, or the middle of a visitor's card.
fn locate(tab: BrowserTab, spot: Str) -> (Text, F64, F64) {
  if spot == "border" { return (mat(), 100.0, 10.0) }
  if spot.size > 2 {
    box = tab.bounding_box(card(spot))
    return (card(spot), box.width / 2.0, box.height / 2.0)
  }

  (x, y) = place_of(tab, spot)
  (mat(), x, y)
}

fn put_finger(tab: BrowserTab, spot: Str) {
  (target, x, y) = locate(tab, spot)
  tab.finger_down(target, x, y)
}

fn slide_finger(tab: BrowserTab, spot: Str) {
  (target, x, y) = locate(tab, spot)
  tab.finger_move(target, x, y)
}

test "on any screen, nothing moves while a finger is down, wherever it begins and goes" {
  set_time_limit(480s)

  // Each shows the mat and the cards whole at the page's end, where a shorter page would scroll.
  (width, height) = each((280, 980), (320, 860), (390, 800), (920, 600))
  tab = open_touch_screen("drizzle-1", width, height)
  store_sheet(tab, crowded_sheet())
  for (tool, start) in [("Stamp", "C2"), ("Stamp", "Aunt"), ("Pencil", "G5"), ("Pencil", "Goose")] {
    for button in ["Goose", tool] { tab.tap(button) }
    scroll_to_end(tab)
    before = layout(tab)
    put_finger(tab, start)
    wait(400ms)
    expect layout(tab) == before
    for spot in ["C2", "border", "Wizard"] {
      slide_finger(tab, spot)
      expect layout(tab) == before
    }

    tab.cancel_touch()
  }
}

test "a button stays under the finger while the replay changes the mat's words" {
  set_time_limit(240s)
  tab = open_touch_screen("drizzle-1", 901, 640)
  store_sheet(tab, right_sheet())
  answer_all(tab)
  before = tab.bounding_box("replay the arrivals")
  tab.finger_down("replay the arrivals", 20.0, 5.0)
  for _ in 0..8 {
    wait(750ms)
    expect tab.bounding_box("replay the arrivals") == before
  }
}

test "a button that comes under a finger isn't pressed by it" {
  set_time_limit(240s)
  tab = open_touch_screen("drizzle-1", 390, 844)
  if each("a key", "another tab") == "a key" {
    store_sheet(tab, crowded_sheet())
    tab.finger_down("Lift", 20.0, 20.0)
    tab.press("p")
    tab.finger_up()
    expect saved_marks(tab).size == 3 and tally(tab) == "3 of 6 placed"
  } else {
    put_finger(tab, "Aunt")
    store_sheet(tab, right_sheet())
    tab.finger_up()
    expect tally(tab) == "Question 1 of 4" and saved_progress(tab).missed.size == 0
  }
}

test "a slow tap on a card leaves the page, the pencil and the marks as they were" {
  set_time_limit(240s)
  tab = open_touch_screen("shower-1", 360, 800)
  for button in ["Pencil", "Yeti", "Fill in"] { tab.tap(button) }
  scroll_to_end(tab)
  before = layout(tab)
  for rest in [300ms, 1s] {
    tab.finger_down(card("Yeti"), 25.0, 10.0)
    wait(rest)
    tab.finger_up()
    wait(1s)
    expect in_hand(tab) == "Yeti, Pencil" and layout(tab) == before
    expect saved_marks(tab).size == 7 and tally(tab) == "0 of 6 placed"
  }

  expect marks_of(tab, :yeti) == "Maybe E3 F3 D5 E5, Must D3 D4 E4"
}

test "a mouse that slips on a card chooses its visitor, and the next sweep still marks" {
  set_time_limit(240s)
  tab = open_with_pencil("shower-1")
  (horse, x, y) = locate(tab, "Horse")
  tab.point_at(horse, x, y)
  tab.pointer_down()
  tab.point_at(horse, x + each(5.0, 20.0), y)
  tab.pointer_up()
  drag(tab, "A1 A2")
  expect tally(tab) == "0 of 6 placed" and marks_of(tab, :horse) == "Maybe A1 A2"
}

test "a sole that's dragged from its card lands where the mat was when the finger went down" {
  set_time_limit(240s)
  tab = open_touch_screen("shower-1", 360, 800)
  tab.tap("Pencil")
  scroll_to_end(tab)
  before = tab.bounding_box(mat())

  // The count of ways goes once the stamp is in hand.
  tab.finger_down(card("Wizard"), 25.0, each(30.0, tab.bounding_box(card("Wizard")).height - 12.0))
  wait(400ms)
  slide_finger(tab, "B2")
  expect tab.bounding_box(mat()) == before
  tab.finger_up()
  expect in_hand(tab) == "Wizard, Stamp"
  expect saved_sheet(tab).placed().map(print => names(print.squares().sorted())) == ["B1 C1 B2 B3"]
}

test "a quick swipe from a card scrolls, and does nothing else" {
  set_time_limit(240s)
  tab = open_touch_screen("shower-1", 360, 800)
  tab.tap("Pencil")
  scroll_to_end(tab)
  before = tab.bounding_box(mat())
  tab.finger_down(card("Wizard"), 25.0, 20.0)
  tab.finger_move(card("Wizard"), 25.0, 120.0)
  tab.finger_up()
  expect tab.bounding_box(mat()).y > before.y and in_hand(tab) == "Postie, Pencil"
}

test "any press that stays on a card chooses its visitor, and changes nothing else" {
  set_time_limit(480s)
  is_finger = each(true, false)
  tab = open_touch_screen("drizzle-1", 390, 844)
  store_sheet(tab, crowded_sheet())
  var rng = random.new(1)
  for round in 0..18 {
    tool = if round < 12 { "Pencil" } else { "Stamp" }
    if round % 12 == 0 { tab.tap(tool) }
    title = Visitor.all[(round + 1) % 6].title
    box = tab.bounding_box(card(title))

    // The card's corners are rounded off.
    (x, y) = (4.0 + rng.float() * (box.width - 8.0), 4.0 + rng.float() * (box.height - 8.0))
    rest = [0ms, 300ms, 2s][rng.below(3)]

    // A finger that goes up or down at once is scrolling.
    end_x = box.width - x
    end_y = if is_finger and rest == 0ms { y } else { box.height - y }
    if is_finger {
      tab.finger_down(card(title), x, y)
      wait(rest)
      tab.finger_move(card(title), end_x, end_y)
      tab.finger_up()
    } else {
      tab.point_at(card(title), x, y)
      tab.pointer_down()
      wait(rest)
      tab.point_at(card(title), end_x, end_y)
      tab.pointer_up()
    }

    expect in_hand(tab) == "{title}, {tool}" and saved_sheet(tab) == crowded_sheet()
  }
}
