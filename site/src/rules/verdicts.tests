import random
import ./cases { Case, Weather }
import ./generator
import ./helpers {
  clues_from, fitting_layouts, names, print_at, sample_clues, sample_story, sheet_of,
}
import ./prints { Facing, Print, all_prints, print_near }

fn squares_judged(verdict: Verdict, prints: [Print], clues: Clues) -> Text {
  verdicts = judge(sheet_of(prints), clues)
  names(mat.squares_where(square => verdicts[square] == verdict))
}

test "a misplaced print upsets the clean squares under it, and its own mud elsewhere" {
  expect squares_judged(:upset, [print_at(:goose, "E1", :door)], sample_clues()) == "D1 E1 C2 E2"
}

test "a square waits until its count is made up, or its mud's owner is on it" {
  expect squares_judged(:waiting, [print_at(:goose, "B1", :door)], clues_from("12G01.. .H"))
    == "B1 E1 B2"
}

test "a paradox upsets each of its squares" {
  both = [print_at(:goose, "B1", :door), print_at(:horse, "B1", :door)]
  expect squares_judged(:upset, both, clues_from("G2H")) == "A1 C1"
}

// Whether `from` is under `to`, perhaps through these others, going by nothing but the colors.
fn is_under(from: Visitor, to: Visitor, others: [Visitor], sheet: Sheet, clues: Clues) -> Bool {
  overs = mat
    .squares_where(square => clues[square] != :mud(from) and sheet.treaders(square).has(from))
    .map(square => clues[square])
  overs.has(:mud(to))
    or others.any(
      next => overs.has(:mud(next))
        and is_under(next, to, others.filter(it => it != next), sheet, clues)
    )
}

test "however the prints lie, just the colors that take part in a circle are upset" (seed: u32) {
  var rng = random.new(seed), sheet = Sheet(), clues = clues_from("")
  for visitor in Visitor.all {
    choices = all_prints(visitor)
    if rng.below(6) > 0 { sheet.place(choices[rng.below(choices.size)]) }
  }

  // Each color is that of a print that's there, so only the order can be wrong.
  for square in 0..square_count {
    treaders = sheet.treaders(square)
    if treaders.size > 0 { clues[square] = :mud(treaders[rng.below(treaders.size)]) }
  }

  in_circles = mat.squares_where(
    square => clues[square] is :mud(top)
      and sheet.treaders(square)
        .any(under => under != top and is_under(top, under, Visitor.all, sheet, clues))
  )
  expect squares_judged(:upset, sheet.placed(), clues) == names(in_circles)
}

test "a circle through all six visitors is upset, and nothing is if one step is missing" {
  prints = [
    print_at(:postie, "A2", :door), print_at(:aunt, "C1", :left), print_at(:yeti, "F2", :door),
    print_at(:goose, "F3", :door), print_at(:horse, "E4", :door), print_at(:wizard, "C4", :left),
  ]

  circle = ".A..Y.. ....... .....G. .P.W.H."
  expect squares_judged(:upset, prints, clues_from(circle)) == "B1 E1 F3 B4 D4 F4"
  expect squares_judged(:upset, prints, clues_from(circle.replace("G", "Y"))) == ""
}

test "if any one print of six is wrong, some square is upset" {
  made = generator.generate(Case {
    weather: each(Weather.drizzle, Weather.shower, Weather.downpour),
    number: each(1..=3),
  })

  for right in made.truth.prints {
    for print in all_prints(right.visitor) {
      verdicts = judge(sheet_of(made.truth.prints + [print]), made.clues)
      expect if print == right { verdicts.all(it => it == :content) } else { verdicts.has(:upset) }
    }
  }
}

test "six prints that fit every count and color, but in no order, upset a square" {
  set_time_limit(120s)
  made = generator.generate(Case { weather: :downpour, number: each(1..=8) })
  rivals = fitting_layouts([], [0; square_count], made.clues).filter(it => it != made.truth.prints)
  expect not rivals.is_empty()
  for layout in rivals { expect judge(sheet_of(layout), made.clues).has(:upset) }
}

test "however many of six prints are wrong, some square is upset" (
  moves: [(Visitor, Square, Facing)],
) {
  truth = sample_story().prints
  sheet = sheet_of(truth + moves.map(((visitor, to, facing)) => print_near(visitor, to, facing)))
  expect judge(sheet, sample_clues()).has(:upset) == (sheet.placed() != truth)
}
