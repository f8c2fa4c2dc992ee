import json
import test_tabs { css }
import ../rules/notebook { Notebook }
import ../testing/opening { open_game, open_with_pencil }
import ../testing/pixels { clue_colors }
import ../testing/playing { answer_all, click_square, place, place_all, point }
import ../testing/saves { old_save, saved_text }
import ../testing/texts { readout, tally }

with test_tabs

test "an address names a case, and a bad one opens the latest" {
  tab = open_game(address: "/?case=shower-1")
  expect clue_colors(tab) == "..W.##. ....PHG .#.Y##H ....Y.. ...A###"
  expect tab.is_disabled("Previous case")
  tab.visit("/?case=drizzle-999")
  tab.visit("/?case=hail-3")
  expect tab.texts(css(".case")) == ["Case 999"] and tab.is_disabled("Next case")
}

test "each case keeps its own prints, and Undo doesn't reach across cases" {
  set_time_limit(120s)
  tab = open_game()
  place(tab, "Yeti", "C2")
  tab.click("Next case")
  expect tab.address() == "/?case=drizzle-2"
  expect tally(tab) == "0 of 6 placed" and tab.is_disabled("Undo")
  tab.click("Downpour")
  tab.click("Drizzle")
  expect tab.address() == "/?case=drizzle-2"
  tab.click("Previous case")
  expect tally(tab) == "1 of 6 placed"
}

test "a print that's being carried doesn't land in another case" {
  tab = open_game()
  tab.click("Next case")
  point(tab, "C3")
  tab.pointer_down()
  tab.back()
  tab.pointer_up()
  expect tally(tab) == "0 of 6 placed"
}

test "a solved case outlasts a reload, until it's shaken out" {
  set_time_limit(120s)
  tab = open_game()
  place_all(tab)
  answer_all(tab)
  tab.reload()
  tab.click("Start over")
  tab.click("Cancel")
  expect tab.count(css("article")) == 6
  tab.click("Start over")
  tab.click("Shake it out")
  expect tally(tab) == "0 of 6 placed"
}

test "two tabs share a case, and one can't undo the other's work" {
  (first, second) = (open_game(), open_game())
  place(first, "Yeti", "C2")
  place(second, "Goose", "F4")
  expect tally(first) == "2 of 6 placed" and first.is_disabled("Undo")
  second.click("Shower")
  expect tally(first) == "2 of 6 placed"
}

test "erased marks can be brought back after a friend's link is opened in another tab" {
  tab = open_with_pencil("drizzle-1")
  click_square(tab, "D4")
  tab.click("Erase marks")
  _ = open_game(address: "/?case=shower-1")
  tab.press("ctrl+z")
  point(tab, "D4")
  expect readout(tab).ends_with("Maybe: Postie.")
}

test "another tab ends this one's Undo just when it changes this case's prints or marks" {
  set_time_limit(120s)
  is_same_case = each(true, false)
  tab = open_game()
  other = open_game(address: if is_same_case { "/?case=drizzle-1" } else { "/?case=shower-1" })
  place(tab, "Yeti", "C2")
  for (move, changes_sheet) in [
    ("square", true), ("Hint", false), ("Show me", true), ("Lift", true), ("Pencil", false),
    ("square", true), ("Start over", false), ("Shake it out", true),
  ] {
    tab.click("Turn")
    if move == "square" { click_square(other, "F3") } else { other.click(move) }
    expect tab.is_disabled("Undo") == (is_same_case and changes_sheet)
  }
}

test "a tab that slept through another's answers doesn't wipe them out" {
  tab = open_game(address: "/?case=drizzle-2")
  tab.store(:local, "doormat", old_save, is_heard: false)
  place(tab, "Yeti", "C2")
  tab.reload()
  expect tally(tab) == "Question 5 of 6"
}

test "whatever a tab that slept does first, it only catches up, and has nothing to undo" {
  set_time_limit(120s)
  tab = open_game()
  place(tab, "Yeti", "C2")
  for button in ["Turn", "Undo"] { tab.click(button) }
  move = each("square", "Turn", "Lift", "Undo", "Redo", "Hint", "Show me", "Shake it out")
  if move == "Show me" { tab.click("Hint") }
  if move == "Shake it out" { tab.click("Start over") }

  tab.store(:local, "doormat", old_save, is_heard: false)
  if move == "square" { click_square(tab, "C2") } else { tab.click(move) }
  expect json.decode<Notebook>(saved_text(tab)) == json.decode<Notebook>(old_save)
  expect tally(tab) == "0 of 6 placed" and tab.is_disabled("Undo") and tab.is_disabled("Redo")
}

test "a reload stays on its case, whatever another tab has opened" {
  set_time_limit(120s)
  tab = open_game()
  place(tab, "Postie", "B2")
  _ = open_game(address: "/?case=shower-12")
  tab.reload()
  expect tab.texts(css(".case")) == ["Case 1"] and tally(tab) == "1 of 6 placed"
  expect tab.address() == "/?case=drizzle-1"
}

test "whatever address opens a case, it comes to name that case, and adds no step for Back" {
  set_time_limit(120s)
  tab = open_game(address: "/?case=drizzle-5")
  tab.visit("/?case=shower-12")
  tab.visit(
    each("/", "/?case=hail-3", "/?case=", "/?case=shower-1000", "/?case=shower-012", "/?mud=1")
  )
  expect tab.address() == "/?case=shower-12" and tab.texts(css(".case")) == ["Case 12"]
  tab.click("Next case")
  expect tab.address() == "/?case=shower-13"

  // There's one step for each of the three visits.
  for (name, number) in [("shower", 12), ("shower", 12), ("drizzle", 5)] {
    tab.back()
    expect tab.address() == "/?case={name}-{number}"
      and tab.texts(css(".case")) == ["Case {number}"]
  }
}
