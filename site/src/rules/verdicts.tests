import ./cases { Case, Weather }
import ./generator
import ./helpers { clues_from, names, print_at, sample_clues, sheet_of }
import ./prints { Print, all_prints }

fn squares_judged(verdict: Verdict, prints: [Print], clues: Clues) -> Text {
  verdicts = judge(sheet_of(prints), clues)
  names(mat.squares_where(square => verdicts[square] == verdict))
}

test "a misplaced print upsets the clean squares under it, and its own mud elsewhere" {
  expect squares_judged(:upset, [print_at(:goose, "E1", :door)], sample_clues()) == "D1 E1 C2 E2"
}

test "a square waits until its count is made up, or its mud's owner is on it" {
  expect squares_judged(:waiting, [print_at(:goose, "B1", :door)], clues_from("12G01.. .H"))
    == "B1 E1 B2"
}

test "a paradox upsets each of its squares" {
  both = [print_at(:goose, "B1", :door), print_at(:horse, "B1", :door)]
  expect squares_judged(:upset, both, clues_from("G2H")) == "A1 C1"
}

test "if any one print of six is wrong, some square is upset" {
  made = generator.generate(Case {
    weather: each(Weather.drizzle, Weather.shower, Weather.downpour),
    number: each(1..=3),
  })

  for right in made.truth.prints {
    for print in all_prints(right.visitor) {
      verdicts = judge(sheet_of(made.truth.prints + [print]), made.clues)
      expect if print == right { verdicts.all(it => it == :content) } else { verdicts.has(:upset) }
    }
  }
}
