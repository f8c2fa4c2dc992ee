import ../rules/helpers {
  clues_from, mark, print_at, random_sheet, sample_clues, sample_story, sheet_of,
}
import ../rules/mat { Square }
import ../rules/prints { Facing, print_near }
import ../rules/visitors { Visitor }

fn about_goose_and_horse(drawing: Str) -> Text {
  both = sheet_of([print_at(:goose, "B1", :door), print_at(:horse, "B1", :door)])
  complaint(both, clues_from(drawing)) else ""
}

test "each kind of objection names its square and its reason" {
  expect about_goose_and_horse(".0").starts_with("Get off B1!")
  expect about_goose_and_horse("..1").starts_with("C1 was trodden on once, not twice.")
  expect about_goose_and_horse("...5")
    .starts_with("D1 was trodden on 5 times, and you have too few")
  expect about_goose_and_horse("....H").starts_with("That is the Horse’s brown peat on E1")
  expect about_goose_and_horse("G.H")
    .contains("C1 puts the Goose under the Horse and A1 puts the Horse under the Goose.")
}

expect complaint(sheet_of(sample_story().prints), sample_clues()) is none

test "a complaint names a red square, and no other kind" (moves: [(Visitor, Square, Facing)]) {
  // The first two prints make a paradox of "G.H", unless the moves take them away.
  start = [print_at(:goose, "B1", :door), print_at(:horse, "B1", :door)]
  sheet = sheet_of(start + moves.map(((visitor, to, facing)) => print_near(visitor, to, facing)))
  for clues in [sample_clues(), clues_from("G.H")] {
    judged = verdicts.judge(sheet, clues)
    said = complaint(sheet, clues) else ""
    named = mat.squares_where(square => said.contains(name_of(square)))
    expect named.all(square => judged[square] == :upset)
    expect named.is_empty() == not judged.has(:upset)
  }
}

fn about_marks(drawing: Str) -> Text {
  var sheet = sheet_of([print_at(:goose, "B1", :door)])
  mark(edit sheet, :horse, :must, "A1 D1")
  mark(edit sheet, :horse, :cant, "E1")
  mark(edit sheet, :aunt, :must, "B1")
  complaint(sheet, clues_from(drawing)) else ""
}

test "each kind of objection to the marks blames the pencil, unless a square is red" {
  expect about_marks("...0").starts_with("Get your pencil off D1!")
  expect about_marks("1").starts_with("A1 was trodden on once, and your pencil makes it twice.")
  expect about_marks("....5")
    .starts_with("E1 was trodden on 5 times, and your pencil leaves too few")
  expect about_marks("....H").starts_with("That is the Horse’s brown peat on E1, and your pencil")
  expect about_marks("G.H")
    == "Your pencil asks the impossible! C1 puts the Goose under the Horse and A1 puts the Horse under the Goose."
  expect about_marks("1.0").starts_with("Get off C1!")
}

test "a complaint names red squares if there are any, and otherwise dashed ones" (seed: u32) {
  sheet = random_sheet(seed, sample_story())
  for clues in [sample_clues(), clues_from(".P..... .PG.... ..HA... ..H.W.. ...A.W.")] {
    judged = verdicts.judge(sheet, clues)
    red = mat.squares_where(square => judged[square] == :upset)
    framed = if red.is_empty() { pencil.dashed(sheet, clues) } else { copy red }
    said = complaint(sheet, clues) else ""
    named = mat.squares_where(square => said.contains(name_of(square)))
    expect named.all(square => framed.has(square)) and named.is_empty() == framed.is_empty()
    expect said.contains("our pencil") == (red.is_empty() and not framed.is_empty())
  }
}
