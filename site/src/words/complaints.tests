import ../rules/helpers { clues_from, print_at, sample_clues, sample_story, sheet_of }
import ../rules/prints { Facing, print_near }
import ../rules/visitors { Visitor }

fn about_goose_and_horse(drawing: Str) -> Text {
  both = sheet_of([print_at(:goose, "B1", :door), print_at(:horse, "B1", :door)])
  complaint(both, clues_from(drawing)) else ""
}

test "each kind of objection names its square and its reason" {
  expect about_goose_and_horse(".0").starts_with("Get off B1!")
  expect about_goose_and_horse("..1").starts_with("C1 was trodden on once, not twice.")
  expect about_goose_and_horse("...5")
    .starts_with("D1 was trodden on 5 times, and you have too few")
  expect about_goose_and_horse("....H").starts_with("That is the Horse’s brown peat on E1")
  expect about_goose_and_horse("G.H")
    .contains("C1 puts the Goose under the Horse and A1 puts the Horse under the Goose.")
}

expect complaint(sheet_of(sample_story().prints), sample_clues()) is none

test "a complaint names a red square, and no other kind" (moves: [(Visitor, Square, Facing)]) {
  // The first two prints make a paradox of "G.H", unless the moves take them away.
  start = [print_at(:goose, "B1", :door), print_at(:horse, "B1", :door)]
  sheet = sheet_of(start + moves.map(((visitor, to, facing)) => print_near(visitor, to, facing)))
  for clues in [sample_clues(), clues_from("G.H")] {
    judged = verdicts.judge(sheet, clues)
    said = complaint(sheet, clues) else ""
    named = mat.squares_where(square => said.contains(name_of(square)))
    expect named.all(square => judged[square] == :upset)
    expect named.is_empty() == not judged.has(:upset)
  }
}
