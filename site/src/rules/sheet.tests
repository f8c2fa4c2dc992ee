import ./helpers { at, print_at }

test "placing a visitor again moves their print" {
  var sheet = Sheet()
  sheet.place(print_at(:goose, "B1", :door))
  sheet.place(print_at(:goose, "F4", :door))
  expect sheet.placed() == [print_at(:goose, "F4", :door)]
  expect sheet.treaders(at("B1")) == [] and sheet.treaders(at("F5")) == [:goose]
}

test "erasing the marks leaves the prints" {
  var sheet = Sheet()
  sheet.place(print_at(:goose, "B1", :door))
  for visitor in [Visitor.wizard, Visitor.aunt, Visitor.yeti] {
    sheet.set_mark(Mark { square: 3, visitor }, true)
  }

  sheet.set_mark(Mark { square: 3, visitor: :yeti }, false)
  expect sheet.marks_on(3) == [:aunt, :wizard] and sheet.marks_on(4) == []
  sheet.erase_marks()
  expect not sheet.has_marks() and sheet.placed().size == 1
}

fn saved_goose(key: Str, pivot: Int) -> Sheet? {
  json.try_decode<Sheet>(
    json.fill(`{"prints": [[?, {"visitor": "goose", "pivot": ?, "facing": "door"}]]}`, key, pivot)
  )
}

test "a saved print is refused if it hangs over the edge, or is under another's name" {
  expect saved_goose("goose", 1) is not none
  expect saved_goose("goose", 0) is none
  expect saved_goose("horse", 1) is none
}
