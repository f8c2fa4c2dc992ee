// The hint that the player has asked for.
import ../rules/hints { Hint }
import ./game
import ./hand
import ./sheets

// These are kept apart, so that the search isn't run again at every move.
live hinted_sheet = game.progress.hinted_sheet
live given: Hint? = if @hinted_sheet is some(sheet) { hints.find(sheet, game.puzzle) } else { none }

pub live hint = current_hint()

fn current_hint() -> Hint? {
  (found, then) = (try @given, try @hinted_sheet)
  if found.still_applies(then, sheets.saved, game.puzzle) { found } else { none }
}

// The first request points the way, and a second puts that visitor's print down, or rubs out
// their false mark.
pub fn ask() {
  if @hint is some(showing) { return give_away(showing) }
  found = hints.find(sheets.saved, game.puzzle) else return
  if game.count_hint() { hand.choose(found.visitor()) }
}

fn give_away(showing: Hint) {
  var sheet = copy sheets.saved
  if showing is :false_mark(mark) {
    sheet.rub_out(mark)
  } else {
    sheet.place(game.puzzle.truth.print_of(showing.visitor()))
  }

  hand.choose(showing.visitor())
  if game.count_giveaway() { game.revise(sheet) }
}
