import ./helpers { at, clues_from, names, print_at, sample_story }

test "a count is broken by one print too many, and not before" {
  known = knowledge.assuming([print_at(:postie, "A2", :door), print_at(:goose, "C2", :door)])
  expect is_broken(:trodden(1), at("B2"), known)
  expect not is_broken(:trodden(2), at("B2"), known)
}

test "a count is broken once too few visitors are left to make it up" {
  known = knowledge.assuming(sample_story().prints[..5])
  expect not is_broken(:trodden(1), at("A5"), known)
  expect is_broken(:trodden(2), at("A5"), known)
}

test "mud is broken if its owner stood elsewhere, but not by someone else's print" {
  known = knowledge.assuming([print_at(:goose, "C2", :door)])
  expect is_broken(:mud(:goose), at("A1"), known)
  expect not is_broken(:mud(:horse), at("C2"), known)
}

test "two visitors can't each be on top of the other" {
  known = knowledge.assuming([print_at(:goose, "B1", :door), print_at(:horse, "B1", :door)])
  ring = paradox(clues_from("G.H"), known) else panic("there's no paradox")
  expect names(ring.map(link => link.square)) == "C1 A1"
  expect paradox(clues_from("H.H"), known) is none
}
