import ./cases { Case, Weather }
import ./generator
import ./story { Clue }

test "there's always a lead, and a simple one's squares are enough by themselves" {
  made = generator.generate(Case {
    weather: each(Weather.drizzle, Weather.shower, Weather.downpour),
    number: each(1..=5),
  })

  var sheet = Sheet()
  for _ in Visitor.all {
    some(:lead(lead)) = find(sheet, made) else panic("there's no lead")
    expect lead.squares.all(square => made.clues[square] != :silent)
    if lead.wits == :one_by_one {
      var ringed: Clues = [Clue.silent; mat.square_count]
      for square in lead.squares { ringed[square] = made.clues[square] }
      left = all_prints(lead.visitor).filter(
        print => solver.witnesses_against(print, ringed, sheet.known(), :one_by_one) is none
      )
      expect left == [made.truth.print_of(lead.visitor)]
    }

    sheet.place(made.truth.print_of(lead.visitor))
  }

  expect sheet.placed().size == 6 and find(sheet, made) is none
}
