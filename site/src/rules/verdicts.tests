import ./cases { Case, Weather }
import ./generator
import ./helpers {
  clues_from, fitting_layouts, names, print_at, sample_clues, sample_story, sheet_of,
}
import ./prints { Facing, Print, all_prints, print_near }

fn squares_judged(verdict: Verdict, prints: [Print], clues: Clues) -> Text {
  verdicts = judge(sheet_of(prints), clues)
  names(mat.squares_where(square => verdicts[square] == verdict))
}

test "a misplaced print upsets the clean squares under it, and its own mud elsewhere" {
  expect squares_judged(:upset, [print_at(:goose, "E1", :door)], sample_clues()) == "D1 E1 C2 E2"
}

test "a square waits until its count is made up, or its mud's owner is on it" {
  expect squares_judged(:waiting, [print_at(:goose, "B1", :door)], clues_from("12G01.. .H"))
    == "B1 E1 B2"
}

test "a paradox upsets each of its squares" {
  both = [print_at(:goose, "B1", :door), print_at(:horse, "B1", :door)]
  expect squares_judged(:upset, both, clues_from("G2H")) == "A1 C1"
}

test "if any one print of six is wrong, some square is upset" {
  made = generator.generate(Case {
    weather: each(Weather.drizzle, Weather.shower, Weather.downpour),
    number: each(1..=3),
  })

  for right in made.truth.prints {
    for print in all_prints(right.visitor) {
      verdicts = judge(sheet_of(made.truth.prints + [print]), made.clues)
      expect if print == right { verdicts.all(it => it == :content) } else { verdicts.has(:upset) }
    }
  }
}

test "six prints that fit every count and color, but in no order, upset a square" {
  set_time_limit(120s)
  made = generator.generate(Case { weather: :downpour, number: each(1..=8) })
  rivals = fitting_layouts([], [0; square_count], made.clues).filter(it => it != made.truth.prints)
  expect not rivals.is_empty()
  for layout in rivals { expect judge(sheet_of(layout), made.clues).has(:upset) }
}

test "however many of six prints are wrong, some square is upset" (
  moves: [(Visitor, Square, Facing)],
) {
  truth = sample_story().prints
  sheet = sheet_of(truth + moves.map(((visitor, to, facing)) => print_near(visitor, to, facing)))
  expect judge(sheet, sample_clues()).has(:upset) == (sheet.placed() != truth)
}
