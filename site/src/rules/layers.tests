import ./cases { Case, Weather }
import ./generator
import ./helpers { all_orders }

test "a square shows just the muds that are last in some order which fits the answers so far" {
  set_time_limit(120s)
  made = generator.generate(Case {
    weather: each(Weather.drizzle, Weather.shower, Weather.downpour),
    number: each(1..=5),
  })

  var progress = Progress(), orders = all_orders(Visitor.all)
  progress.revise(helpers.sheet_of(made.truth.prints), made)
  loop {
    links = progress.links(made)
    var arrived = List<Print>()
    for newcomer in made.truth.arrivals() {
      arrived.push(made.truth.print_of(newcomer))
      for square in made.truth.print_of(newcomer).squares() {
        here = arrived.filter(print => print.covers(square)).map(print => print.visitor)
        shown = on_top(arrived, links, square).map(print => print.visitor)
        expect shown.has(newcomer)
        expect Set.of(shown)
          == Set.of(orders.filter_map(arrivals => arrivals.filter(it => here.has(it)).last()))
      }
    }

    :asking(asked) = progress.stage(made) else break
    progress.answer(asked.earlier, made)
    orders.retain(it => (it.find(asked.earlier) else 0) < (it.find(asked.later) else 0))
  }

  expect progress.stage(made) is :solved
}
