import test_tabs { BrowserTab, css }
import ../rules/visitors { Visitor }
import ../testing/opening { open_game, open_with_pencil }
import ../testing/pixels { all_marks, bare_mat, dashed, marks_of, mud_colors, red_frames, rings }
import ../testing/playing { answer_all, click_square, pencil, place, place_all }
import ../testing/saves { saved_progress }
import ../testing/texts { speech, tally }

with test_tabs

test "a hint rings its squares, lasts through a wrong try, and can then show the print" {
  tab = open_game()
  tab.click("Hint")
  expect speech(tab).ends_with("leave the Horse only one way to stand.")
  click_square(tab, "E3")
  expect rings(tab) == "*...... *...... *...... ....... ......."
  tab.click("Show me")
  expect mud_colors(tab) == "HH..... .H..... HH..... ....... ......." and rings(tab) == bare_mat
}

test "a wrong try at a hint gets a complaint, and red frames on its gold squares" {
  set_time_limit(120s)
  tab = open_game()
  tab.click("Hint")
  click_square(tab, "B1")
  expect speech(tab).starts_with("Get off A2!")
  expect red_frames(tab) == "....... !...... !...... ....... ......."
  expect rings(tab) == "*...... *...... *...... ....... ......."
  tab.click("Lift")
  expect speech(tab).ends_with("leave the Horse only one way to stand.")
}

// Puts all six down badly, and gives what the mat says and frames in red after each.
fn objections_to_six(tab: BrowserTab) -> List<(Text, Text)> {
  [
    ("Horse", "B1"), ("Wizard", "C2"), ("Postie", "F3"), ("Aunt", "A3"), ("Yeti", "D4"),
    ("Goose", "F1"),
  ].map(((title, square)) => {
    place(tab, title, square)
    (speech(tab), red_frames(tab))
  })
}

test "the mat objects to the same things whether or not it's showing gold squares" {
  set_time_limit(120s)
  tab = open_game(address: "/?case={each("drizzle", "shower", "downpour")}-1")
  unhinted = objections_to_six(tab)
  expect unhinted.all(((_, frames)) => frames != bare_mat)
  for _ in 0..6 { tab.click("Undo") }
  tab.click("Hint")
  gold = rings(tab)
  expect objections_to_six(tab) == unhinted
  expect rings(tab) == gold and gold != bare_mat
}

test "a hint that needs the pencil says so, and rings its squares too" {
  tab = open_game(address: "/?case=shower-1")
  tab.click("Hint")
  expect speech(tab)
    == "Pencil in where the others can reach. Then the gold squares leave the Wizard only one way to stand."
  expect rings(tab) == "..*.... ..**... .*..... ....... ......."
}

test "a hint points out a wrong print that no square objects to" {
  tab = open_game()
  place(tab, "Goose", "D3", turns: 2)
  expect speech(tab).ends_with("No objections so far.")
  tab.click("Hint")
  expect speech(tab) == "Since you ask, that is not how the Goose stood."
  tab.click("Lift")
  expect speech(tab).starts_with("Six visitors")
}

test "a hint about a wrong print is heard over a complaint" {
  tab = open_game()
  place(tab, "Goose", "F1")
  tab.click("Hint")
  expect speech(tab) == "Since you ask, that is not how the Goose stood."
}

test "a hint belongs to its own case, and goes when that's started over" {
  tab = open_game()
  tab.click("Hint")
  tab.click("Next case")
  expect tab.is_visible("Hint")
  tab.click("Previous case")
  expect tab.is_visible("Show me")
  tab.click("Start over")
  tab.click("Shake it out")
  expect tab.is_visible("Hint")
}

test "a hint that has been paid for outlasts a reload" {
  tab = open_game()
  tab.click("Hint")
  tab.reload()
  expect speech(tab).ends_with("leave the Horse only one way to stand.")
}

test "however a player comes back to a case, its hint is as they left it" {
  set_time_limit(120s)
  tab = open_game(address: "/?case=drizzle-1")
  moves = each("Hint", "Hint,E3", "E3,Hint", "E3,Hint,Lift", "Hint,E3,Show me,Lift")
  for move in moves.split(',') {
    if move == "E3" { click_square(tab, "E3") } else { tab.click(move) }
  }

  left = (speech(tab), rings(tab), tab.is_visible("Show me"))
  for button in ["Next case", "Hint", "Previous case"] { tab.click(button) }
  for shown in [tab, open_game(address: "/?case=drizzle-1")] {
    expect (speech(shown), rings(shown), shown.is_visible("Show me")) == left
  }
}

test "a double click takes one hint, which costs one star" {
  set_time_limit(120s)
  tab = open_game()
  tab.double_click("Hint")
  expect tally(tab) == "0 of 6 placed"
  place_all(tab)
  answer_all(tab)
  expect tab.texts(css(".yours .stars")) == ["★★★★☆"]
  expect tab.texts(css(".yours .facts")) == ["Took 1 hint, and missed 0 questions."]
}

test "false marks are hinted first, and Show me rubs out one at a time" {
  set_time_limit(120s)
  tab = open_with_pencil("shower-1")
  for (title, kind, square) in [
    ("Horse", "Must", "E3"), ("Wizard", "Can’t", "B3"), ("Aunt", "Must", "D5"),
    ("Goose", "Maybe", "A1"),
  ] {
    pencil(tab, title, kind, square)
  }

  expect dashed(tab) == ""
  tab.click("Hint")
  expect tab.attribute("Wizard", "aria-pressed") == "true"
  for _ in 0..2 {
    expect speech(tab) == "Since you ask, the Wizard’s Can’t on B3 is wrong."
    expect rings(tab) == "....... ....... .*..... ....... ......."
    tab.reload()
  }

  tab.click("Show me")
  expect [Visitor.aunt, Visitor.goose, Visitor.horse, Visitor.wizard].map(it => marks_of(tab, it))
    == ["Must D5", "Maybe A1", "Must E3", ""]
  expect tally(tab) == "0 of 6 placed"

  tab.click("Hint")
  expect speech(tab) == "Since you ask, the Horse’s Must on E3 is wrong."
  expect rings(tab) == "....... ....... ....*.. ....... ......."
  for button in ["Show me", "Hint"] { tab.click(button) }
  expect speech(tab).ends_with("leave the Wizard only one way to stand.")
  expect rings(tab) == "..*.... ..**... .*..... ....... ......."
  expect saved_progress(tab).hints_taken == 5
}

test "a hint about a mark is heard over complaints until the mark changes or its visitor is placed" {
  set_time_limit(120s)
  tab = open_with_pencil("drizzle-1")
  pencil(tab, "Goose", "Must", "D1")
  for button in ["Hint", "Stamp"] { tab.click(button) }
  place(tab, "Yeti", "F2")
  expect speech(tab) == "Since you ask, the Goose’s Must on D1 is wrong."
  if each("placed", "changed") == "placed" {
    place(tab, "Goose", "D3")
  } else {
    tab.click("Pencil")
    pencil(tab, "Goose", "Can’t", "D1")
  }

  expect speech(tab).starts_with("Get off F1!")
    and rings(tab) == bare_mat
    and tab.is_visible("Hint")
  tab.click("Undo")
  expect speech(tab).starts_with("Since you ask") and saved_progress(tab).hints_taken == 1
}

test "a lead that's showing keeps its gold squares through a false mark, and gives way in words" {
  set_time_limit(120s)
  tab = open_with_pencil("drizzle-1")
  tab.click("Hint")
  pencil(tab, "Goose", "Must", "D1")
  expect speech(tab).starts_with("Get your pencil off D1!")
  expect rings(tab) == "*...... *...... *...... ....... ......."
  tab.click("Show me")
  expect tally(tab) == "1 of 6 placed" and marks_of(tab, :goose) == "Must D1"
}

test "a hint about a cleared mark comes back with it, at no cost, when the print is lifted" {
  set_time_limit(120s)
  tab = open_with_pencil("drizzle-1")
  pencil(tab, "Goose", "Must", "D1")
  for button in ["Hint", "Stamp"] { tab.click(button) }
  place(tab, "Goose", "D3")
  tab.reload()
  expect all_marks(tab) == "" and rings(tab) == bare_mat
  for button in ["Goose", "Lift"] { tab.click(button) }
  expect all_marks(tab) == "Goose: Must D1" and saved_progress(tab).hints_taken == 1
  expect rings(tab) == "...*... ....... ....... ....... ......."
}
