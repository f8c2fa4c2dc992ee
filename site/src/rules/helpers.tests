import random
import ./mat { Square }
import ./prints { Facing, Print, all_prints }
import ./puzzle { Puzzle }
import ./sheet { Kind, Mark, Sheet }
import ./story { Clue, Clues, Story }
import ./visitors { Visitor }

// The square that has a name such as "C2".
pub fn at(name: Str) -> Square { mat.squares_where(square => mat.name_of(square) == name)[0] }

pub fn names(squares: [Square]) -> Text { squares.map(square => mat.name_of(square)).join(" ") }

pub fn print_at(visitor: Visitor, pivot: Str, facing: Facing) -> Print {
  Print { visitor, pivot: at(pivot), facing }
}

// They arrive in the order Goose, Postie, Horse, Aunt, Wizard, Yeti, and tread here:
//
//        A   B    C   D   E   F   G
//    1   P   P    .   .   .   Y   Y
//    2   P   GP   G   GA  .   Y   Y
//    3   P   .    GH  HA  H   .   Y
//    4   P   P    H   .   HW  .   .
//    5   .   .    .   A   W   W   W
pub fn sample_story() -> Story {
  Story {
    prints: [
      print_at(:postie, "A2", :door),
      print_at(:aunt, "D3", :door),
      print_at(:yeti, "G2", :door),
      print_at(:goose, "C2", :door),
      print_at(:horse, "D3", :door),
      print_at(:wizard, "F5", :left),
    ],
    times: [2, 4, 6, 1, 3, 5],
  }
}

pub fn sample_clues() -> Clues { clues_from("1P000Y1 1PG20.1 10HA101 P1H0W00 000A1W1") }

// In a drawing, a digit is a count, a visitor's initial is their mud, and a dot is silent. Any
// squares after its end are silent too.
pub fn clues_from(drawing: Str) -> Clues {
  var clues: Clues = [Clue.silent; mat.square_count]
  for square, mark in drawing.replace(" ", "").bytes {
    if mark.to_digit(10) is some(times) { clues[square] = :trodden(times) }
    for visitor in Visitor.all {
      if visitor.initial[0] == mark { clues[square] = :mud(visitor) }
    }
  }

  clues
}

pub fn sample_puzzle() -> Puzzle {
  puzzle.checked(sample_story(), sample_clues(), :one_by_one)
    else panic("the sample isn't a puzzle")
}

pub fn sheet_of(prints: [Print]) -> Sheet {
  var sheet = Sheet()
  for print in prints { sheet.place(print) }

  sheet
}

// Marks squares such as "B1 C2".
pub fn mark(edit sheet: Sheet, visitor: Visitor, kind: Kind, squares: Str) {
  for name in squares.words() { sheet.write(Mark { square: at(name), visitor, kind }) }
}

// A sheet with a few prints and marks, which are mostly true of the story, and often all are.
pub fn random_sheet(seed: u32, story: Story) -> Sheet {
  var rng = random.new(seed), sheet = Sheet()
  (mark_count, slips) = (rng.below(120), [0, 1, 10][rng.below(3)])
  for visitor in Visitor.all {
    choices = if rng.below(30) < slips { all_prints(visitor) } else { [story.print_of(visitor)] }
    if rng.below(3) == 0 { sheet.place(choices[rng.below(choices.size)]) }
  }

  for _ in 0..mark_count {
    (visitor, square) = (Visitor.all[rng.below(6)], rng.below(mat.square_count))
    is_slip = rng.below(30) < slips
    sure = if story.trod_on(visitor, square) != is_slip { Kind.must } else { Kind.cant }
    sheet.write(Mark { square, visitor, kind: if rng.below(4) == 0 { :maybe } else { sure } })
  }

  sheet
}

// The rest of this file solves puzzles by brute force, without the solver or the rules of order.

// Every way to finish this layout that gives the right counts, and puts each visitor on their mud.
pub fn fitting_layouts(layout: [Print], counts: [Int], clues: Clues) -> List<List<Print>> {
  visitor = Visitor.all.get(layout.size) else {
    adds_up = every square, clue in clues {
      if clue is :trodden(times) { counts[square] == times }
    }

    return if adds_up { [layout.list()] } else { [] }
  }

  var found = List<List<Print>>()
  muddied = mat.squares_where(square => clues[square] == :mud(visitor))
  for print in all_prints(visitor) {
    squares = print.squares()
    if not muddied.all(square => squares.has(square)) { continue }
    if squares.any(square => clues[square] == :trodden(counts[square])) { continue }
    var raised = counts.list()
    for square in squares { raised[square] += 1 }
    found.append(fitting_layouts(layout + [print], raised, clues))
  }

  found
}

pub fn all_orders(visitors: [Visitor]) -> List<List<Visitor>> {
  if visitors.is_empty() { return [[]] }
  visitors.flat_map(
    first => all_orders(visitors.filter(it => it != first)).map(rest => [first] + rest)
  )
}

// Has the visitors walk in one after another, each painting over the last.
pub fn paint(layout: [Print], arrivals: [Visitor]) -> List<Visitor?> {
  var colors: List<Visitor?> = List.filled(mat.square_count, none)
  for visitor in arrivals {
    for square in layout[Int(visitor)].squares() { colors[square] = visitor }
  }

  colors
}

pub fn fitting_orders(layout: [Print], clues: Clues) -> List<List<Visitor>> {
  all_orders(Visitor.all).filter(arrivals => {
    colors = paint(layout, arrivals)
    every square, clue in clues {
      if clue is :mud(last) { colors[square] == last }
    }
  })
}
