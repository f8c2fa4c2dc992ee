import ./helpers { at, print_at }

test "placing a visitor again moves their print" {
  var sheet = Sheet()
  sheet.place(print_at(:goose, "B1", :door))
  sheet.place(print_at(:goose, "F4", :door))
  expect sheet.placed() == [print_at(:goose, "F4", :door)]
  expect sheet.treaders(at("B1")) == [] and sheet.treaders(at("F5")) == [:goose]
}

test "erasing the marks leaves the prints" (kind: Kind) {
  var sheet = Sheet()
  sheet.place(print_at(:goose, "B1", :door))
  for visitor in [Visitor.wizard, Visitor.aunt, Visitor.yeti] {
    sheet.write(Mark { square: 3, visitor, kind })
  }

  sheet.rub_out(Mark { square: 3, visitor: :yeti, kind })
  expect sheet.marks_on(3).map(mark => mark.visitor) == [:aunt, :wizard] and sheet.marks_on(4) == []
  sheet.erase_marks()
  expect not sheet.has_marks() and sheet.placed().size == 1
}

test "a visitor's marks are in sight until they're stamped, wherever a gesture has their print" {
  var lifted = Sheet()
  for visitor in [Visitor.aunt, Visitor.goose] { lifted.write(Mark { square: 3, visitor }) }
  var placed = copy lifted
  placed.place(print_at(:goose, "F4", :door))

  draft = each(lifted, placed)
  expect draft.in_sight(lifted) == draft
  expect draft.in_sight(placed).marks_on(3) == [Mark { square: 3, visitor: :aunt }]
  expect draft.in_sight(placed).placed() == draft.placed()
}

test "a mark writes over any other kind, and rubs out only its own" (first: Mark, kind: Kind) {
  second = Mark { ..first, kind }
  var sheet = Sheet()
  for mark in [first, second] { sheet.write(mark) }
  expect sheet.marks_on(first.square) == [second]
  sheet.rub_out(first)
  expect sheet.marks_on(first.square) == if kind == first.kind { [] } else { [second] }
}

test "a mark that was saved without a kind is a Maybe" {
  sheet = json.decode<Sheet>(`{"prints": [], "marks": [{"square": 24, "visitor": "goose"}]}`)
  expect sheet.marks_on(24) == [Mark { square: 24, visitor: :goose, kind: :maybe }]
}

fn saved_goose(key: Str, pivot: Int) -> Sheet? {
  json.try_decode<Sheet>(
    json.fill(`{"prints": [[?, {"visitor": "goose", "pivot": ?, "facing": "door"}]]}`, key, pivot)
  )
}

test "a saved print is refused if it hangs over the edge, or is under another's name" {
  expect saved_goose("goose", 1) is not none
  expect saved_goose("goose", 0) is none
  expect saved_goose("horse", 1) is none
}
