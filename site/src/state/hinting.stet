// The hint that the player has asked for.
import ../rules/cases { Case }
import ../rules/hints { Hint }
import ../rules/sheet { Sheet }
import ./game
import ./hand

// `number` is how many hints had been taken with this one, so it lapses if the case is started
// over.
data Given { hint: Hint, case: Case, number: Int, sheet: Sheet }

var latest: Given? = none

pub live hint = current_hint()

fn current_hint() -> Hint? {
  given = try @latest
  if given.case != game.case or given.number != game.progress.hints_taken { return none }
  if given.hint.still_applies(given.sheet, game.progress.sheet, game.puzzle) {
    given.hint
  } else {
    none
  }
}

// The first request points the way, and a second puts that visitor's print down.
pub fn ask() {
  if @hint is some(showing) { return give_away(showing) }
  found = hints.find(game.progress.sheet, game.puzzle) else return
  if not game.count_hint() { return }
  @latest = Given {
    hint: found,
    case: game.case,
    number: game.progress.hints_taken,
    sheet: game.progress.sheet,
  }

  hand.choose(found.visitor())
}

fn give_away(showing: Hint) {
  var sheet = copy game.progress.sheet
  sheet.place(game.puzzle.truth.print_of(showing.visitor()))
  hand.choose(showing.visitor())
  if game.count_hint() { game.revise(sheet) }
}
