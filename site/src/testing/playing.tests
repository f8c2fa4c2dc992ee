// Makes a player's moves. Most page tests play the first case, whose clues and answer are these:
//
//       A B C D E F G        A   B   C     D   E   F   G
//    1  H P 1 0 . 0 0     1  H   HP  P
//    2  0 P W G 0 0 0     2      HP  PW    G
//    3  H P W 2 1 1 Y     3  H   HP  GW    GW  W   Y   Y
//    4  0 1 1 . 1 1 1     4      P   P     G   Y   Y   Y
//    5  0 0 1 . 0 A 0     5          A     A       A
//
// Most tests of the pencil play shower-1, whose clues are these:
//
//       A B C D E F G
//    1  . . W . 1 1 .
//    2  . . 0 0 P H G
//    3  0 1 . Y 1 1 H
//    4  . 0 0 . Y . 0
//    5  0 0 . A 1 1 1
import test_tabs { BrowserTab, css }
import ./places { locate, mat, place_of }

pub fn scroll_to_end(tab: BrowserTab) { tab.scroll_by(css(".panel"), 0.0, 5000.0) }

pub fn point(tab: BrowserTab, square: Str) {
  (x, y) = place_of(tab, square)
  tab.point_at(mat(), x, y)
}

// Moves the mouse onto the mat's border, where there's no square.
pub fn point_off_mat(tab: BrowserTab) { tab.point_at(mat(), 20.0, 200.0) }

// Presses the first of these squares with the mouse, moves through the rest, and lets go.
pub fn drag(tab: BrowserTab, squares: Str) {
  for step, square in squares.split(' ').list() {
    point(tab, square)
    if step == 0 { tab.pointer_down() }
  }

  tab.pointer_up()
}

pub fn click_square(tab: BrowserTab, square: Str) { drag(tab, square) }

// As in test_tabs, a click is the mouse's and a tap is a finger's.
pub fn tap_square(tab: BrowserTab, square: Str) {
  (x, y) = place_of(tab, square)
  tab.finger_down(mat(), x, y)
  tab.finger_up()
}

pub fn place(tab: BrowserTab, title: Str, square: Str, turns: Int = 0) {
  tab.click(title)
  for _ in 0..turns { tab.click("Turn") }
  click_square(tab, square)
}

// Sweeps one kind of mark over these squares, with the pencil that's already in hand.
pub fn pencil(tab: BrowserTab, title: Str, kind: Str, squares: Str) {
  for button in [title, kind] { tab.click(button) }
  drag(tab, squares)
}

pub fn place_all(tab: BrowserTab) {
  place(tab, "Aunt", "D5", turns: 3)
  place_all_but_aunt(tab)
}

pub fn place_all_but_aunt(tab: BrowserTab) {
  place(tab, "Postie", "B2")
  place(tab, "Yeti", "F4", turns: 1)
  place(tab, "Goose", "D3", turns: 1)
  place(tab, "Horse", "B2", turns: 1)
  place(tab, "Wizard", "D3", turns: 3)
}

pub fn answer_all(tab: BrowserTab) {
  for first in ["Horse", "Postie", "Goose", "Horse"] { tab.click(first) }
}

pub fn fill_in(tab: BrowserTab, title: Str) {
  for button in [title, "Fill in"] { tab.click(button) }
}

pub fn put_finger(tab: BrowserTab, spot: Str) {
  (target, x, y) = locate(tab, spot)
  tab.finger_down(target, x, y)
}

pub fn slide_finger(tab: BrowserTab, spot: Str) {
  (target, x, y) = locate(tab, spot)
  tab.finger_move(target, x, y)
}
