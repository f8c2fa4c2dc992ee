import ./cases { Case, Weather }
import ./generator
import ./helpers { at, clues_from, mark, names, print_at, random_sheet, sheet_of }

test "a square that's red already isn't dashed" {
  var sheet = sheet_of([print_at(:goose, "B1", :door)])
  mark(edit sheet, :horse, :must, "A1 B1 C1 D1")
  expect names(dashed(sheet, clues_from("012 0"))) == "B1 D1"
}

test "a Must that closes a circle dashes all of it, and not a step that only leads in" {
  var sheet = Sheet()
  mark(edit sheet, :goose, :must, "A1")
  mark(edit sheet, :aunt, :must, "C1")
  expect dashed(sheet, clues_from("HGG")) == []
  mark(edit sheet, :horse, :must, "B1")
  expect names(dashed(sheet, clues_from("HGG"))) == "A1 B1"
}

test "Fill in leaves Can'ts and others' marks, and does nothing for one who is placed or has no way" {
  clues = clues_from(".G..... 0.0....")
  var sheet = Sheet()
  mark(edit sheet, :goose, :maybe, "A1 B1 G5")
  mark(edit sheet, :goose, :cant, "G4")
  mark(edit sheet, :aunt, :maybe, "B1 G5")

  // Every other way of covering B1 treads on a 0.
  var filled = copy sheet, expected = copy sheet
  fill_in(edit filled, :goose, clues)
  mark(edit expected, :goose, :must, "A1 B1 C1 B2")
  expected.rub_out(Mark { square: at("G5"), visitor: :goose })
  expect filled == expected

  if each(true, false) {
    sheet.place(print_at(:goose, "B1", :door))
  } else {
    mark(edit sheet, :goose, :cant, "C1")
  }

  filled = copy sheet
  fill_in(edit filled, :goose, clues)
  expect filled == sheet
}

test "however often everyone is filled in, their real prints are kept and nothing is dashed" {
  made = generator.generate(Case {
    weather: each(Weather.shower, Weather.downpour),
    number: each(1..=5),
  })

  var sheet = Sheet()
  for _ in 0..4 {
    for visitor in Visitor.all {
      fill_in(edit sheet, visitor, made.clues)
      expect ways(sheet, visitor, made.clues)?.has(made.truth.print_of(visitor)) == true
      expect dashed(sheet, made.clues) == []
    }
  }
}

// The rest of this file is a plain model, written from the rules for ways and dashes in README.md.
// It's kept apart from the code that it checks, so that one slip can't change both.

fn on_square(sheet: Sheet, square: Square, kinds: [Kind?]) -> List<Visitor> {
  Visitor.all.filter(visitor => match sheet.print_of(visitor) {
    some(print) => print.squares().has(square)
    none => kinds.has(sheet.mark_of(visitor, square))
  })
}

fn surely_on(sheet: Sheet, square: Square) -> List<Visitor> { on_square(sheet, square, [:must]) }

fn would_be_red(sheet: Sheet, clues: Clues) -> List<Square> {
  // Each visitor is under those in their set, at first directly and then through the others.
  var over = List.filled(6, Set<Visitor>())
  for square, clue in clues {
    :mud(top) = clue else continue
    for under in surely_on(sheet, square) {
      if under != top { over[Int(under)].add(top) }
    }
  }

  for middle in Visitor.all {
    for low in Visitor.all {
      for high in Visitor.all {
        if over[Int(low)].has(middle) and over[Int(middle)].has(high) { over[Int(low)].add(high) }
      }
    }
  }

  mat.squares_where(square => {
    (sure, able) = (surely_on(sheet, square), on_square(sheet, square, [:must, :maybe, none]))
    match clues[square] {
      :trodden(times) => sure.size > times or able.size < times
      :mud(top) => not able.has(top) or sure.any(it => it != top and over[Int(top)].has(it))
      :silent => false
    }
  })
}

test "whatever is on the sheet, the dashed squares are the model's" {
  made = generator.generate(Case {
    weather: each(Weather.drizzle, Weather.shower, Weather.downpour),
    number: each(1, 7),
  })

  for seed in 0..200 {
    sheet = random_sheet(u32(seed), made.truth)
    red = would_be_red(sheet_of(sheet.placed()), made.clues)
    expect dashed(sheet, made.clues)
      == would_be_red(sheet, made.clues).filter(it => not red.has(it))
    expect judge(sheet, made.clues) == judge(sheet_of(sheet.placed()), made.clues)
  }
}

fn could_stand(print: Print, sheet: Sheet, clues: Clues) -> Bool {
  for square, clue in clues {
    (is_covered, own_mark) = (print.squares().has(square), sheet.mark_of(print.visitor, square))
    others = surely_on(sheet, square).filter(other => other != print.visitor)
    if not is_covered and (clue == :mud(print.visitor) or own_mark == :must) { return false }
    if is_covered and own_mark == :cant { return false }
    if is_covered and clue is :trodden(times) and others.size >= times { return false }
  }

  true
}

test "whatever is on the sheet, the ways are the model's, and no two cover the same squares" {
  made =
    generator.generate(Case { weather: each(Weather.shower, Weather.downpour), number: each(1, 7) })
  for seed in 0..60 {
    sheet = random_sheet(u32(seed), made.truth)
    for visitor in Visitor.all {
      if sheet.print_of(visitor) is not none { continue }
      found = ways(sheet, visitor, made.clues) else panic("they aren't placed")
      expect found == all_prints(visitor).filter(print => could_stand(print, sheet, made.clues))
      expect Set.of(found.map(print => print.squares())).size == found.size
    }
  }
}
