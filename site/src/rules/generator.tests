import ./helpers { clues_from, fitting_layouts, fitting_orders, paint }

// Saved games and shared links name a case, so its puzzle mustn't change.
test "each weather's first case stays as it is" {
  expect generate(Case { weather: :drizzle }).clues
    == clues_from("HP10.00 0PWG000 HPW211Y 011.111 001.0A0")
  expect generate(Case { weather: :shower }).clues
    == clues_from("..W.11. ..00PHG 01.Y11H .00.Y.0 00.A111")
  expect generate(Case { weather: :downpour }).clues
    == clues_from(".0..1.. .1.12Y1 1200H1H ..0.00. WP0.1.0")
}

test "brute force finds one layout, one picture, and just the pairs that are called ordered" {
  set_time_limit(120s)
  case = Case {
    weather: each(Weather.drizzle, Weather.shower, Weather.downpour),
    number: each(1, 2, 3, 4, 999),
  }

  made = generate(case)
  layouts = fitting_layouts([], [0; square_count], made.clues)
  expect layouts.filter(layout => not fitting_orders(layout, made.clues).is_empty())
    == [made.truth.prints.list()]

  orders = fitting_orders(made.truth.prints, made.clues)
  expect Set.of(orders.map(arrivals => paint(made.truth.prints, arrivals))).size == 1

  pairs = made.ordered_pairs().map(pair => (pair.earlier, pair.later))
  for first in Visitor.all {
    for last in Visitor.all {
      is_always_first =
        orders.all(arrivals => (arrivals.find(first) else 0) < (arrivals.find(last) else 0))
      expect pairs.has((first, last)) == is_always_first
    }
  }
}

test "each case is as hard as its weather says, and asks about a chain" {
  weather = each(Weather.drizzle, Weather.shower, Weather.downpour)
  made = generate(Case { weather, number: each(5..=10) })
  expect Wits.all.first_where(wits => solver.leads_to(made.truth, made.clues, wits)) == weather.wits
  expect made.clues.count(clue => clue != :silent) >= weather.clue_count
  expect made.questions().any(question => question.chain.size > 1)
}

test "the questions are the pairs that one square settles, and then two of the longest chains" {
  set_time_limit(120s)
  weather = each(Weather.drizzle, Weather.shower, Weather.downpour)
  made = generate(Case { weather, number: each(1..=20) })
  var shown = Set<(Visitor, Visitor)>()
  for print in made.truth.prints {
    for square in print.squares() {
      if made.clues[square] is :mud(last) and last != print.visitor {
        shown.add((print.visitor, last))
      }
    }
  }

  asked = made.questions()
  expect Set.of(asked[..shown.size].map(it => (it.earlier, it.later))) == shown
  lengths = made.ordered_pairs().map(pair => pair.chain.size).filter(size => size > 1).sorted()
  expect asked[shown.size..].map(it => it.chain.size) == lengths.last_items(2)
}
