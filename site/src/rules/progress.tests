import ./cases { Case, Weather }
import ./generator
import ./helpers { print_at, sample_puzzle, sample_story, sheet_of }
import ./mat

fn all_placed() -> Progress { Progress { sheet: sheet_of(sample_story().prints) } }

test "no question is asked while a print is missing or wrong" {
  truth = sample_story().prints
  expect Progress { sheet: sheet_of(truth[1..]) }.stage(sample_puzzle()) is :placing
  expect Progress { sheet: sheet_of(truth + [print_at(:goose, "C2", :left)]) }.stage(
    sample_puzzle()
  ) is :placing
  expect all_placed().stage(sample_puzzle()) is :asking(_)
}

test "the prints can't be changed once they're right" {
  var progress = all_placed()
  progress.revise(Sheet(), sample_puzzle())
  expect progress == all_placed()
}

test "a wrong answer counts once, and the question is asked again" {
  var progress = all_placed()
  progress.answer(:yeti, sample_puzzle())
  expect progress == all_placed()
  for _ in 0..2 { progress.answer(:postie, sample_puzzle()) }
  expect progress.answered == 0 and progress.missed.size == 1 and progress.has_just_missed()
  progress.answer(:goose, sample_puzzle())
  expect progress.answered == 1 and not progress.has_just_missed()
}

test "the last right answer solves the case" {
  var progress = all_placed()
  answers: List<Visitor> = [:goose, :goose, :horse, :horse, :goose, :goose]
  for first in answers {
    expect progress.stage(sample_puzzle()) is not :solved
    progress.answer(first, sample_puzzle())
  }

  expect progress.stage(sample_puzzle()) is :solved and progress.missed.size == 0
}

test "after the last answer, each square's color is that of the last print on it" {
  made = generator.generate(Case {
    weather: each(Weather.drizzle, Weather.shower, Weather.downpour),
    number: each(11..=20),
  })

  links = Progress { answered: made.questions().size }.links(made)
  for square in 0..mat.square_count {
    on_top = order.could_be_last(links, sheet_of(made.truth.prints).treaders(square))
    expect on_top.size <= 1 and on_top.first() == made.truth.top_mud(square)
  }
}
