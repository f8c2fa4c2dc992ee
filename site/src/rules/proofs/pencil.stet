// The lemmas behind the claims in pencil.stet.
part of pencil

// Where a visitor trod, the others who are rightly put there can't make up the whole count.
proof fn real_print_is_way(sheet: Sheet, visitor: Visitor, clues: Clues, story: Story) {
  require story.explains(clues) and is_true(sheet, story)

  claim is_way(story.print_of(visitor), sheet, clues)

  prove every square: Square {
    if story.trod_on(visitor, square) {
      Visitor.all.count(other => other != visitor and puts_on(sheet, other, square))
        < story.times_trodden(square)
    }
  }
}
