import ./helpers { clues_from, sample_clues, sample_puzzle, sample_story }

test "clues that are false, or too few, don't make a puzzle" {
  var lies = sample_clues()
  lies[0] = :trodden(2)
  expect checked(sample_story(), lies, :order) is none
  expect checked(sample_story(), clues_from("1P000Y1"), :order) is none
}

test "the sample asks about its four links and its two chains, and never about the Yeti" {
  asked = sample_puzzle().questions().map(it => "{it.earlier.initial}<{it.later.initial}")
  expect asked == ["G<P", "G<H", "H<A", "H<W", "G<A", "G<W"]
}
