import test_tabs { BrowserTab }
import ../playing { bare_mat, colors, drag, open_game, place, readout, tally, tap }

with test_tabs

fn goose_marks(tab: BrowserTab) -> Text { colors(tab, -40.5, 36.0) }

test "a sweep of the pencil marks each square, and one that starts on a mark rubs out" {
  tab = open_game()
  tab.click("Pencil")
  tab.click("Goose")
  drag(tab, "D2 D3 E3 D3 D4")
  expect goose_marks(tab) == "....... ...G... ...GG.. ...G... ......."
  drag(tab, "D3 E3 F3")
  expect goose_marks(tab) == "....... ...G... ....... ...G... ......."
  expect tally(tab) == "0 of 6 placed"
  tab.click("Erase marks")
  expect goose_marks(tab) == bare_mat and tab.is_disabled("Erase marks")
}

test "a square holds several visitors' marks, and marking doesn't move a print" {
  tab = open_game()
  place(tab, "Goose", "D3")
  tab.click("Pencil")
  for title in ["Wizard", "Aunt"] {
    tab.click(title)
    tap(tab, "D4")
  }

  expect readout(tab).ends_with("You have the Goose here. Penciled in: Aunt, Wizard.")
}
