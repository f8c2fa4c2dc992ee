import test_tabs
import ../testing/opening { open_game }
import ../testing/playing { click_square, place, point }
import ../testing/texts { readout }

with test_tabs

test "pointing at a square puts its clue into words" {
  tab = open_game()
  place(tab, "Postie", "B2")
  point(tab, "D3")
  expect readout(tab) == "D3: “Trodden on twice. The indignity!”"
  point(tab, "C2")
  expect readout(tab)
    == "C2: “The Wizard was here last. Look at this purple bog ooze!” You have the Postie here."
}

test "a square holds several visitors' marks, and marking doesn't move a print" {
  tab = open_game()
  place(tab, "Goose", "D3")
  tab.click("Pencil")
  for title in ["Wizard", "Aunt"] {
    tab.click(title)
    click_square(tab, "D4")
  }

  expect readout(tab).ends_with("You have the Goose here. Maybe: Aunt, Wizard.")
}
