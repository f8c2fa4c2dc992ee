import ./helpers { at, clues_from, sample_clues, sample_story }

test "every square has the count and the color that were worked out by hand" {
  story = sample_story()
  var counts = "", colors = ""
  for square in 0..square_count {
    counts.add("{story.times_trodden(square)}")
    colors.add(story.top_mud(square)?.initial else ".")
  }

  expect counts == "1100011" + "1212011" + "1022101" + "1110200" + "0001111"
  expect colors == "PP...YY" + "PPGA.YY" + "P.HAH.Y" + "PPH.W.." + "...AWWW"
}

test "a story explains the clues only if every one of them is true" {
  story = sample_story()
  expect story.explains(sample_clues())
  expect story.explains(clues_from(""))
  expect not story.explains(clues_from("2"))
  expect not story.explains(clues_from("G"))
}

test "mud that has been trodden over isn't on top" {
  expect sample_story().trod_on(:goose, at("B2"))
  expect not sample_story().bears_out(:mud(:goose), at("B2"))
}
