import ../rules/helpers { mark, print_at, sheet_of }
import ../rules/visitors { Visitor }

// Each visitor's part in a square is a print, a mark of some kind, or nothing.
type Part = absent | print | marked(Kind)

test "no square's words are longer than those that the page leaves room for" (
  parts: [Part; 6],
  clue: Clue,
  carried: Visitor,
) {
  var sheet = sheet_of([print_at(carried, "D3", :door)])
  for i, visitor in Visitor.all {
    if parts[i] is :print { sheet.place(print_at(visitor, "D3", :door)) }
    if parts[i] is :marked(kind) { mark(edit sheet, visitor, kind, "D3") }
  }

  expect of_square(mat.middle, clue, sheet).char_count() <= longest.char_count()
}
