import ./cases { Case, Weather }
import ./generator
import ./helpers { at, mark, print_at, sample_puzzle, sheet_of }
import ./knowledge { Trod }
import ./story { Clue }

test "there's always a lead, and a simple one's squares are enough by themselves" {
  made = generator.generate(Case {
    weather: each(Weather.drizzle, Weather.shower, Weather.downpour),
    number: each(1..=5),
  })

  var sheet = Sheet()
  for _ in Visitor.all {
    some(:lead(lead)) = find(sheet, made) else panic("there's no lead")
    expect lead.squares.all(square => made.clues[square] != :silent)
    if lead.wits == :one_by_one {
      var ringed: Clues = [Clue.silent; mat.square_count]
      for square in lead.squares { ringed[square] = made.clues[square] }
      left = all_prints(lead.visitor).filter(
        print => solver.witnesses_against(print, ringed, sheet.known_from_prints(), :one_by_one)
          is none
      )
      expect left == [made.truth.print_of(lead.visitor)]
    }

    sheet.place(made.truth.print_of(lead.visitor))
  }

  expect sheet.placed().size == 6 and find(sheet, made) is none
}

test "false marks are hinted by row, then column, then card, and after any wrong print" {
  var sheet = sheet_of([sample_puzzle().truth.print_of(:postie)])
  mark(edit sheet, :wizard, :must, "A2 G1 E4")
  mark(edit sheet, :yeti, :cant, "G1 A1")
  mark(edit sheet, :horse, :must, "F1")
  mark(edit sheet, :goose, :maybe, "A1")
  mark(edit sheet, :postie, :cant, "A1")

  var misplaced = copy sheet
  misplaced.place(print_at(:aunt, "A2", :door))
  expect find(misplaced, sample_puzzle()) is some(:misplaced(_))

  for expected in [
    Mark { square: at("F1"), visitor: :horse, kind: :must },
    Mark { square: at("G1"), visitor: :yeti, kind: :cant },
    Mark { square: at("G1"), visitor: :wizard, kind: :must },
    Mark { square: at("A2"), visitor: :wizard, kind: :must },
  ] {
    expect find(sheet, sample_puzzle()) == some(:false_mark(expected))
    sheet.rub_out(expected)
  }

  expect find(sheet, sample_puzzle()) == find(sheet_of(sheet.placed()), sample_puzzle())
}

// The rest of this file is a player with a pencil, who uses nothing of the solver's. Their marks
// say, for each visitor and square, whether that visitor must, may or can't have trodden there.

fn pencil_marks(prints: [Print]) -> List<Trod> {
  List.filled_by(mat.square_count, square => {
    count = prints.count(print => print.covers(square))
    if count == 0 { Trod.no } else if count == prints.size { Trod.yes } else { Trod.maybe }
  })
}

const no_marks = List.filled(mat.square_count, Trod.maybe)

// Takes off the mat whoever is under nobody, for as long as there's anyone.
fn can_be_ordered(take overlaps: List<(Visitor, Visitor)>) -> Bool {
  for _ in Visitor.all {
    overlaps = overlaps.filter(((_, over)) => overlaps.any(((under, _)) => under == over))
  }

  overlaps.is_empty()
}

fn could_stand(print: Print, take marks: List<List<Trod>>, clues: Clues, wits: Wits) -> Bool {
  marks[Int(print.visitor)] = pencil_marks([print])
  var overlaps = List<(Visitor, Visitor)>()
  for square, clue in clues {
    sure = Visitor.all.filter(visitor => marks[Int(visitor)][square] == :yes)
    possible = Visitor.all.filter(visitor => marks[Int(visitor)][square] != :no)
    if clue is :trodden(times) and not (sure.size <= times <= possible.size) { return false }
    if clue is :mud(last) {
      if not possible.has(last) { return false }
      overlaps.append(sure.filter(under => under != last).map(under => (under, last)))
    }
  }

  wits != :order or can_be_ordered(overlaps)
}

// The marks as they stand when they first leave a new visitor one print, or none if they never do.
fn marks_that_lead(sheet: Sheet, clues: Clues, wits: Wits) -> List<List<Trod>>? {
  var options = Visitor.all.map(
    visitor => all_prints(visitor).filter(print => print == (sheet.print_of(visitor) else print))
  )

  loop {
    marks = options.map(prints => if wits == :one_by_one and prints.size > 1 {
      no_marks
    } else {
      pencil_marks(prints)
    })

    fewer = options.map(prints => prints.filter(print => could_stand(print, marks, clues, wits)))
    if fewer == options { return none }
    if fewer.count(prints => prints.size == 1) > sheet.placed().size { return marks }
    options = fewer
  }
}

test "from any set of right prints, a lead is of the simplest kind, and its squares are enough" {
  set_time_limit(120s)
  weather = each(Weather.drizzle, Weather.shower, Weather.downpour)
  made = generator.generate(Case { weather, number: each(1..=4) })
  var kinds = Set<Wits>()
  for subset in 0..63 {
    sheet = sheet_of(made.truth.prints.filter(print => ((subset >> Int(print.visitor)) & 1) == 1))
    some(:lead(lead)) = find(sheet, made) else panic("there's no lead")
    kinds.add(lead.wits)
    expect Wits.all[..Int(lead.wits)].all(wits => marks_that_lead(sheet, made.clues, wits) is none)

    var marks = marks_that_lead(sheet, made.clues, lead.wits) else panic("the pencil is stuck")
    marks[Int(lead.visitor)] = no_marks
    expect lead.others.treads.map(treads => treads.list()) == marks

    var ringed: Clues = [Clue.silent; mat.square_count]
    for square in lead.squares { ringed[square] = made.clues[square] }
    expect all_prints(lead.visitor).filter(print => could_stand(print, marks, ringed, lead.wits))
      == [made.truth.print_of(lead.visitor)]
  }

  expect kinds.has(weather.wits)
}
