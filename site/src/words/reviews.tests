import ../rules/cases { Case, Weather }
import ../rules/generator
import ../rules/helpers { fitting_orders, sample_puzzle, sample_story, sheet_of }

fn sample_reviews() -> List<Review> {
  var progress = Progress()
  progress.revise(sheet_of(sample_story().prints), sample_puzzle())
  for question in sample_puzzle().questions() {
    expect unlocked(progress, sample_puzzle(), 0).is_empty()
    progress.answer(question.earlier, sample_puzzle())
  }

  unlocked(progress, sample_puzzle(), 0)
}

test "stars go by manners" {
  // The Aunt loses one for the Horse, and one for the Goose, who is under the Horse.
  expect sample_reviews().map(review => Int(review.stars)) == [2, 1, 3, 4, 3, 1]
}

test "a review gives only the order that the overlaps settle" {
  expect sample_reviews().map(review => review.facts) == [
    "Faced the door. Came after the Goose.",
    "Faced the door. Came after the Goose and the Horse.",
    "Faced the door. Could have come at any time.",
    "Faced the door. Came before the Postie, the Aunt, the Horse and the Wizard.",
    "Faced the door. Came after the Goose, and before the Aunt and the Wizard.",
    "Faced left. Came after the Goose and the Horse.",
  ]
}

test "a guest is blamed for an overlap that only a chain settles" {
  // F3 only gives a count, but the Yeti is over the Horse on F4, who is over the Aunt on D3.
  made = generator.generate(Case { number: 2 })
  expect review_of(:yeti, made, 0).opinion.ends_with(" Trod all over the Aunt and the Horse, too.")

  // The Goose came after the Aunt as well, but never touched her print.
  expect review_of(:goose, made, 0).opinion.ends_with(" Trod all over the Horse, too.")
}

test "stars and blame go by the overlaps that every fitting order agrees on" {
  set_time_limit(120s)
  made = generator.generate(Case {
    weather: each(Weather.drizzle, Weather.shower, Weather.downpour),
    number: each(1..=10),
  })

  orders = fitting_orders(made.truth.prints, made.clues)
  for print in made.truth.prints {
    guest = print.visitor
    met = Visitor.all.filter(
      other => print.squares().any(square => made.truth.trod_on(other, square))
    )
    under = met.filter(other => orders.all(it => (it.find(other) else 0) < (it.find(guest) else 0)))
    is_under = met.any(other => orders.all(it => (it.find(guest) else 0) < (it.find(other) else 0)))
    review = review_of(guest, made, 0)
    expect review.stars == max(2 + Int(print.facing == :door) + Int(is_under) - under.size, 1)
    expect review.opinion.contains("Was trodden on later") == (is_under and under.is_empty())
    blame = review.opinion.cut_text(" Trod all over ").1 else ""
    expect Visitor.all.filter(other => blame.contains(other.title)) == under
  }
}

test "the player loses a star for each hint and each missed question, down to one" {
  (hints, misses, stars) = each((0, 0, 5), (2, 0, 3), (0, 2, 3), (1, 2, 2), (2, 2, 1), (3, 6, 1))
  var progress = Progress()
  for _ in 0..hints { progress.count_hint() }
  progress.revise(sheet_of(sample_story().prints), sample_puzzle())
  for position, question in sample_puzzle().questions() {
    if position < misses { progress.answer(question.later, sample_puzzle()) }
    progress.answer(question.earlier, sample_puzzle())
  }

  expect rate_player(progress).stars == stars
}
