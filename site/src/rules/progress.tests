import ./helpers { print_at, sample_puzzle, sample_story, sheet_of }

fn all_placed() -> Progress { Progress { sheet: sheet_of(sample_story().prints) } }

test "no question is asked while a print is missing or wrong" {
  truth = sample_story().prints
  expect Progress { sheet: sheet_of(truth[1..]) }.stage(sample_puzzle()) is :placing
  expect Progress { sheet: sheet_of(truth + [print_at(:goose, "C2", :left)]) }.stage(
    sample_puzzle()
  ) is :placing
  expect all_placed().stage(sample_puzzle()) is :asking(_)
}

test "the prints can't be changed once they're right" {
  var progress = all_placed()
  progress.revise(Sheet(), sample_puzzle())
  expect progress == all_placed()
}

test "a wrong answer counts once, and the question is asked again" {
  var progress = all_placed()
  progress.answer(:yeti, sample_puzzle())
  expect progress == all_placed()
  for _ in 0..2 { progress.answer(:postie, sample_puzzle()) }
  expect progress.answered == 0 and progress.missed.size == 1 and progress.has_just_missed()
  progress.answer(:goose, sample_puzzle())
  expect progress.answered == 1 and not progress.has_just_missed()
}

test "the last right answer solves the case" {
  var progress = all_placed()
  answers: List<Visitor> = [:goose, :goose, :horse, :horse, :goose, :goose]
  for first in answers {
    expect progress.stage(sample_puzzle()) is not :solved
    progress.answer(first, sample_puzzle())
  }

  expect progress.stage(sample_puzzle()) is :solved and progress.missed.size == 0
}
