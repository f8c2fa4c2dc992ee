// The mat and the panel stay put during a press, and seldom move between presses.
import test_tabs { css, wait }
import ../rules/helpers { names }
import ../testing/opening { open_game, open_touch_screen }
import ../testing/places { card, layout, mat }
import ../testing/playing { answer_all, place, put_finger, scroll_to_end, slide_finger, tap_square }
import ../testing/saves { crowded_sheet, right_sheet, saved_marks, saved_sheet, store_sheet }
import ../testing/texts { in_hand, readout, speech }

with test_tabs

test "on any screen, nothing moves while a finger is down, wherever it begins and goes" {
  set_time_limit(480s)

  // Each shows the mat and the cards whole at the page's end, where a shorter page would scroll.
  (width, height) = each((280, 980), (320, 860), (390, 800), (920, 600))
  tab = open_touch_screen("drizzle-1", width, height)
  store_sheet(tab, crowded_sheet())
  for (tool, start) in [("Stamp", "C2"), ("Stamp", "Aunt"), ("Pencil", "G5"), ("Pencil", "Goose")] {
    for button in ["Goose", tool] { tab.tap(button) }
    scroll_to_end(tab)
    before = layout(tab)
    put_finger(tab, start)
    wait(400ms)
    expect layout(tab) == before
    for spot in ["C2", "border", "Wizard"] {
      slide_finger(tab, spot)
      expect layout(tab) == before
    }

    tab.cancel_touch()
  }
}

test "a tap at the foot of a card chooses its visitor, while the line under the mat is long" {
  set_time_limit(240s)
  (width, height) = each((390, 844), (360, 800))
  tab = open_touch_screen("shower-1", width, height)
  place(tab, "Goose", "G2", turns: 1)
  for button in ["Pencil", "Postie", "Fill in", "Horse", "Fill in", "Can’t"] { tab.tap(button) }
  for title in ["Aunt", "Yeti", "Wizard"] {
    tab.tap(title)
    tap_square(tab, "F2")
  }

  expect saved_marks(tab).size == 24 and readout(tab).ends_with("Can’t: Aunt, Yeti, Wizard.")
  box = tab.bounding_box(card("Horse"))
  tab.finger_down(card("Horse"), box.width / 2.0, box.height - each(3.0, 10.0))
  tab.finger_up()
  expect saved_marks(tab).size == 24
  expect in_hand(tab) == "Horse, Pencil"
}

test "a button stays under the finger while the replay changes the mat's words" {
  set_time_limit(240s)
  tab = open_touch_screen("drizzle-1", 901, 640)
  store_sheet(tab, right_sheet())
  answer_all(tab)
  before = tab.bounding_box("replay the arrivals")
  tab.finger_down("replay the arrivals", 20.0, 5.0)
  for _ in 0..8 {
    wait(750ms)
    expect tab.bounding_box("replay the arrivals") == before
  }
}

test "a sole that's dragged from its card lands where the mat was when the finger went down" {
  set_time_limit(240s)
  tab = open_touch_screen("shower-1", 360, 800)
  tab.tap("Pencil")
  scroll_to_end(tab)
  before = tab.bounding_box(mat())

  // The count of ways goes once the stamp is in hand.
  tab.finger_down(card("Wizard"), 25.0, each(30.0, tab.bounding_box(card("Wizard")).height - 12.0))
  wait(400ms)
  slide_finger(tab, "B2")
  expect tab.bounding_box(mat()) == before
  tab.finger_up()
  expect in_hand(tab) == "Wizard, Stamp"
  expect saved_sheet(tab).placed().map(print => names(print.squares().sorted())) == ["B1 C1 B2 B3"]
}

test "a phone shows the mat and its tools together, and a complaint doesn't move them" {
  tab = open_game()
  tab.resize(375, 740)
  before = tab.bounding_box("Turn")
  expect before.y + before.height <= 740.0 and not tab.overflows_horizontally(css("html"))
  place(tab, "Postie", "F2")
  expect speech(tab).contains("Postie’s red clay") and tab.bounding_box("Turn") == before
}

test "taking the pencil doesn't move its button out from under the mouse" {
  set_time_limit(120s)
  tab = open_game(address: "/?case=shower-1")
  before = tab.bounding_box("Pencil")
  tab.click("Pencil")
  expect tab.bounding_box("Pencil").y == before.y
}
