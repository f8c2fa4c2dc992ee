// How far a player has got with one case: first the prints, then the questions, then the reviews.
import json { Json }
import ./order { Link, Route }
import ./puzzle { Puzzle, Question, is_settled, times_asked }
import ./sheet { Sheet }
import ./visitors { Visitor }

pub type Progress {
  pub readonly sheet: Sheet = Sheet(),
  pub readonly answered: Size = 0,
  // The positions of the questions that got a wrong answer first.
  pub readonly missed: Set<Int> = Set(),
  pub readonly hints_taken: Size = 0,
  // The sheet that the latest hint was given for, from which that hint can be found again.
  pub readonly hinted_sheet: Sheet? = none,
}

pub Progress is Json

pub fn Progress.new() -> Progress { Progress {} }

pub type Stage = placing | asking(Question) | solved

// The stage isn't saved, so it can't disagree with what's on the mat.
pub fn Progress.stage(self, puzzle: Puzzle) -> Stage {
  spec is_all_placed = every visitor: Visitor {
    @sheet.print_of(visitor) == puzzle.truth.print_of(visitor)
  }

  claim (result is :placing) == not is_all_placed
  claim (result is :solved) == (is_all_placed and @answered >= puzzle.questions().size)
  claim if result is :asking(question) { is_settled(question, puzzle.clues) }
  claim if result is :asking(question) { puzzle.questions().get(@answered) == question }

  if Visitor.all.any(visitor => @sheet.print_of(visitor) != puzzle.truth.print_of(visitor)) {
    return :placing
  }

  if puzzle.questions().get(@answered) is some(question) { :asking(question) } else { :solved }
}

// Once all six prints are right, they stay where they are.
pub fn Progress.revise(edit self, sheet: Sheet, puzzle: Puzzle) {
  claim if (old self).stage(puzzle) is :placing {
    identical(self, Progress { ..old self, sheet })
  } else {
    identical(self, old self)
  }

  if @stage(puzzle) is :placing { @sheet = sheet }
}

// Says that this visitor came first, of the two who are being asked about.
pub fn Progress.answer(edit self, first: Visitor, puzzle: Puzzle) {
  spec is_right = (old self).stage(puzzle) is :asking(asked) and first == asked.earlier
  spec is_wrong = (old self).stage(puzzle) is :asking(asked) and first == asked.later
  claim @answered == old @answered + if is_right { 1 } else { 0 }
  claim every position: Int {
    @missed.has(position) == (old @missed.has(position) or (is_wrong and position == @answered))
  }

  claim identical(self, Progress { ..old self, answered: @answered, missed: @missed })

  :asking(question) = @stage(puzzle) else return
  if first == question.earlier {
    @answered += 1
  } else if first == question.later {
    @missed.add(@answered)
  }
}

pub fn Progress.count_hint(edit self) {
  claim identical(self, Progress { ..old self, hints_taken: @hints_taken, hinted_sheet: @sheet })
  claim @hints_taken == old @hints_taken + 1

  @hints_taken += 1
  @hinted_sheet = @sheet
}

// Being shown a hint's answer counts as another hint, and ends the first.
pub fn Progress.count_giveaway(edit self) {
  claim identical(self, Progress { ..old self, hints_taken: @hints_taken, hinted_sheet: none })
  claim @hints_taken == old @hints_taken + 1

  @hints_taken += 1
  @hinted_sheet = none
}

pub fn Progress.has_just_missed(self) -> Bool { @missed.has(@answered) }

pub fn Progress.answers(self, puzzle: Puzzle) -> List<Question> {
  claim result == puzzle.questions()[..min(@answered, puzzle.questions().size)]

  // No case is solved until the player has ordered each pair that one square settles.
  claim if @stage(puzzle) is :solved {
    every link: Link {
      if puzzle.shows(link) { times_asked(result, link.earlier, link.later) == 1 }
    }
  }

  puzzle.questions().first_items(@answered).list()
}

// The overlaps that the player has put in order so far.
pub fn Progress.links(self, puzzle: Puzzle) -> List<Link> {
  claim every link in result { puzzle.shows(link) }
  claim every link: Link {
    result.has(link) == any question in @answers(puzzle) { question.chain.has(link) }
  }

  claim every question in @answers(puzzle) {
    order.precedes(result, question.earlier, question.later)
  }

  claim if @stage(puzzle) is :solved {
    every link: Link {
      if puzzle.shows(link) { order.precedes(result, link.earlier, link.later) }
    }
  }

  answers = @answers(puzzle)
  links = answers.flat_map(question => question.chain)
  prove every question in answers { order.precedes(links, question.earlier, question.later) } by {
    prove puzzle.questions().has(question)
    order.chain_precedes(Route { steps: question.chain }, links, question.earlier, question.later)
  }

  links
}
