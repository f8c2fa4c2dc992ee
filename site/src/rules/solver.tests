import ./helpers { clues_from, print_at, sample_clues, sample_story }

test "the sample can be solved one visitor at a time" {
  expect leads_to(sample_story(), sample_clues(), :one_by_one)
}

test "a silent mat rules nothing out" {
  expect deduce(clues_from(""), :order).total() == 428
  expect not leads_to(sample_story(), clues_from(""), :order)
}

fn options_of(visitor: Visitor, drawing: Str, wits: Wits) -> List<Print> {
  deduce(clues_from(drawing), wits).prints[Int(visitor)]
}

test "a pencil shows that a square is taken before its visitor is placed" {
  // The Horse's shoe takes in B1 and B2 in two ways, and both cover C1.
  drawing = "0H1.... .H0"
  goose = print_at(:goose, "D1", :door)
  expect options_of(:horse, drawing, :pencil).size > 1
  expect options_of(:goose, drawing, :one_by_one).has(goose)
  expect not options_of(:goose, drawing, :pencil).has(goose)
}

test "the order of arrival rules out a print that would be both over and under another" {
  // The Goose has to be on A1, B1, C1 and B2, so the Horse is over it on B1.
  horse = print_at(:horse, "B1", :door)
  expect options_of(:horse, "GHG", :pencil).has(horse)
  expect not options_of(:horse, "GHG", :order).has(horse)
}
