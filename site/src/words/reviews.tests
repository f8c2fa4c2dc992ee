import ../rules/helpers { sample_puzzle, sample_story, sheet_of }

fn sample_reviews() -> List<Review> {
  var progress = Progress()
  progress.revise(sheet_of(sample_story().prints), sample_puzzle())
  for question in sample_puzzle().questions() {
    expect unlocked(progress, sample_puzzle(), 0).is_empty()
    progress.answer(question.earlier, sample_puzzle())
  }

  unlocked(progress, sample_puzzle(), 0)
}

test "stars go by manners" {
  expect sample_reviews().map(review => Int(review.stars)) == [2, 2, 3, 4, 3, 1]
}

test "a review gives only the order that the overlaps settle" {
  expect sample_reviews().map(review => review.facts) == [
    "Faced the door. Came after the Goose.",
    "Faced the door. Came after the Goose and the Horse.",
    "Faced the door. Could have come at any time.",
    "Faced the door. Came before the Postie, the Aunt, the Horse and the Wizard.",
    "Faced the door. Came after the Goose, and before the Aunt and the Wizard.",
    "Faced left. Came after the Goose and the Horse.",
  ]
}
