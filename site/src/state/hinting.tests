import test_tabs { BrowserTab, css }
import ../playing {
  answer_all, bare_mat, mud_colors, open_game, place, place_all, red_frames, rings, speech, tally,
  tap,
}

with test_tabs

test "a hint rings its squares, lasts through a wrong try, and can then show the print" {
  tab = open_game()
  tab.click("Hint")
  expect speech(tab).ends_with("leave the Horse only one way to stand.")
  tap(tab, "E3")
  expect rings(tab) == "*...... *...... *...... ....... ......."
  tab.click("Show me")
  expect mud_colors(tab) == "HH..... .H..... HH..... ....... ......." and rings(tab) == bare_mat
}

test "a wrong try at a hint gets a complaint, and red frames on its gold squares" {
  set_time_limit(120s)
  tab = open_game()
  tab.click("Hint")
  tap(tab, "B1")
  expect speech(tab).starts_with("Get off A2!")
  expect red_frames(tab) == "....... !...... !...... ....... ......."
  expect rings(tab) == "*...... *...... *...... ....... ......."
  tab.click("Lift")
  expect speech(tab).ends_with("leave the Horse only one way to stand.")
}

// Puts all six down badly, and gives what the mat says and frames in red after each.
fn objections_to_six(tab: BrowserTab) -> List<(Text, Text)> {
  [
    ("Horse", "B1"), ("Wizard", "C2"), ("Postie", "F3"), ("Aunt", "A3"), ("Yeti", "D4"),
    ("Goose", "F1"),
  ].map(((title, square)) => {
    place(tab, title, square)
    (speech(tab), red_frames(tab))
  })
}

test "the mat objects to the same things whether or not it's showing gold squares" {
  set_time_limit(120s)
  tab = open_game(address: "/?case={each("drizzle", "shower", "downpour")}-1")
  unhinted = objections_to_six(tab)
  expect unhinted.all(((_, frames)) => frames != bare_mat)
  for _ in 0..6 { tab.click("Undo") }
  tab.click("Hint")
  gold = rings(tab)
  expect objections_to_six(tab) == unhinted
  expect rings(tab) == gold and gold != bare_mat
}

test "a hint that needs the pencil says so, and rings its squares too" {
  tab = open_game(address: "/?case=shower-1")
  tab.click("Hint")
  expect speech(tab)
    == "Pencil in where the others can reach. Then the gold squares leave the Wizard only one way to stand."
  expect rings(tab) == "..*.... ..**... .*..... ....... ......."
}

test "a hint points out a wrong print that no square objects to" {
  tab = open_game()
  place(tab, "Goose", "D3", turns: 2)
  expect speech(tab).ends_with("No objections so far.")
  tab.click("Hint")
  expect speech(tab) == "Since you ask, that is not how the Goose stood."
  tab.click("Lift")
  expect speech(tab).starts_with("Six visitors")
}

test "a hint about a wrong print is heard over a complaint" {
  tab = open_game()
  place(tab, "Goose", "F1")
  tab.click("Hint")
  expect speech(tab) == "Since you ask, that is not how the Goose stood."
}

test "a hint belongs to its own case, and goes when that's started over" {
  tab = open_game()
  tab.click("Hint")
  tab.click("Next case")
  expect tab.is_visible("Hint")
  tab.click("Previous case")
  expect tab.is_visible("Show me")
  tab.click("Start over")
  tab.click("Shake it out")
  expect tab.is_visible("Hint")
}

test "a hint that has been paid for outlasts a reload" {
  tab = open_game()
  tab.click("Hint")
  tab.reload()
  expect speech(tab).ends_with("leave the Horse only one way to stand.")
}

test "however a player comes back to a case, its hint is as they left it" {
  set_time_limit(120s)
  tab = open_game(address: "/?case=drizzle-1")
  moves = each("Hint", "Hint,tap", "tap,Hint", "tap,Hint,Lift", "Hint,tap,Show me,Lift")
  for move in moves.split(',') {
    if move == "tap" { tap(tab, "E3") } else { tab.click(move) }
  }

  left = (speech(tab), rings(tab), tab.is_visible("Show me"))
  for button in ["Next case", "Hint", "Previous case"] { tab.click(button) }
  for shown in [tab, open_game(address: "/?case=drizzle-1")] {
    expect (speech(shown), rings(shown), shown.is_visible("Show me")) == left
  }
}

test "a double click takes one hint, which costs one star" {
  set_time_limit(120s)
  tab = open_game()
  tab.double_click("Hint")
  expect tally(tab) == "0 of 6 placed"
  place_all(tab)
  answer_all(tab)
  expect tab.texts(css(".yours .stars")) == ["★★★★☆"]
  expect tab.texts(css(".yours .facts")) == ["Took 1 hint, and missed 0 questions."]
}
