import ./helpers { at, names, sample_clues, sample_story }

fn sample_links() -> List<Link> {
  find_links(sample_clues(), knowledge.assuming(sample_story().prints))
}

test "an overlap gives a link only where its color shows" {
  // The Goose and the Aunt overlap too, but on D2, which only gives a count.
  expect sample_links() == [
    Link { earlier: :goose, later: :postie, square: at("B2") },
    Link { earlier: :goose, later: :horse, square: at("C3") },
    Link { earlier: :horse, later: :aunt, square: at("D3") },
    Link { earlier: :horse, later: :wizard, square: at("E4") },
  ]
}

test "a chain orders two visitors who never touched" {
  links = chain(sample_links(), :goose, :wizard) else panic("there's no chain")
  expect names(links.map(link => link.square)) == "C3 E4"
  expect not is_before(sample_links(), :wizard, :goose)
}

test "treading on the same visitor doesn't put two others in order" {
  expect not is_before(sample_links(), :aunt, :wizard)
  expect not is_before(sample_links(), :wizard, :aunt)
  expect could_be_last(sample_links(), [:goose, :aunt, :wizard]) == [:aunt, :wizard]
}

test "a chain can run through all six" {
  ring = List.filled_by(6, i => Link {
    earlier: Visitor.all[i],
    later: Visitor.all[(i + 1) % 6],
    square: i,
  })

  expect chain(ring, :postie, :postie)?.size == 6
}

test "chains reach just what a transitive closure does" (pairs: [(Visitor, Visitor)]) {
  links = pairs.first_items(20).map(((earlier, later)) => Link { earlier, later, square: 0 })
  var reaches = [[false; 6]; 6]
  for link in links { reaches[Int(link.earlier)][Int(link.later)] = true }
  for middle in 0..6 {
    for from in 0..6 {
      for to in 0..6 {
        if reaches[from][middle] and reaches[middle][to] { reaches[from][to] = true }
      }
    }
  }

  for first in Visitor.all {
    for last in Visitor.all {
      expect is_before(links, first, last) == reaches[Int(first)][Int(last)]
    }
  }
}
