// The lemmas behind the claims in verdicts.stet.
part of verdicts

// Six prints that break no clue and make no paradox can be given times that explain every clue.
proof fn is_explained(sheet: Sheet, clues: Clues, known: Knowledge, links: [Link]) {
  require sheet.is_full()
  require every visitor: Visitor { known.is_sure_of(sheet.print_by(visitor)) }
  require every square: Square { not objections.is_broken(clues[square], square, known) }
  require every link: Link { links.has(link) == order.is_shown(link, clues, known) }
  require every visitor: Visitor { not order.precedes(links, visitor, visitor) }

  claim has_explanation(sheet, clues)

  spec layout = [
    sheet.print_by(:postie),
    sheet.print_by(:aunt),
    sheet.print_by(:yeti),
    sheet.print_by(:goose),
    sheet.print_by(:horse),
    sheet.print_by(:wizard),
  ]

  timetable.fits(layout, links, :postie)
  spec story = timetable.story_for(layout, links, :postie)
  prove sheet.agrees_with(story)
  prove every square in 0..square_count { story.bears_out(clues[square], square) } by {
    is_borne_out(story, clues, square, known, links)
  }
}

proof fn is_borne_out(story: Story, clues: Clues, square: Square, known: Knowledge, links: [Link]) {
  require every visitor: Visitor { known.is_sure_of(story.print_of(visitor)) }
  require not objections.is_broken(clues[square], square, known)
  require every link: Link { links.has(link) == order.is_shown(link, clues, known) }
  require order.respects(story, links)

  claim story.bears_out(clues[square], square)

  prove every visitor: Visitor {
    known.trod(visitor, square) == if story.trod_on(visitor, square) { Trod.yes } else { Trod.no }
  }

  prove known.fewest_on(square) == story.times_trodden(square)
  prove known.most_on(square) == story.times_trodden(square)

  if clues[square] is :mud(last) {
    prove every other: Visitor {
      if other != last and story.trod_on(other, square) { story.came_before(other, last) }
    } by {
      prove links.has(Link { earlier: other, later: last, square })
    }
  }
}

proof fn contradiction_breaks(clue: Clue, square: Square, sheet: Sheet, known: Knowledge) {
  require is_contradicted(clue, square, sheet)
  require every visitor: Visitor {
    if sheet.print_of(visitor) is some(print) { known.is_sure_of(print) }
  }

  claim objections.is_broken(clue, square, known)

  prove every visitor: Visitor {
    if sheet.print_of(visitor) is some(print) and print.covers(square) {
      known.trod(visitor, square) == :yes
    }
  }
}
