// The case that's open, and the player's progress with it.
import router
import extra/undo { History }
import ../rules/cases { Case, Weather }
import ../rules/generator
import ../rules/progress { Progress }
import ../rules/sheet { Sheet }
import ../rules/visitors { Visitor }
import ./save { notebook_slot }

live saved = notebook_slot(on.outside_change: hear_other_tab())

// This is read once, so that another tab can't change which case this one shows.
var resumed_case = @saved.first_value().latest()

pub live case = Case.parse(router.query("case") else "") else @resumed_case
pub live puzzle = generator.generate(@case)
pub live progress = @saved.value.progress_in(@case)
pub live stage = @progress.stage(@puzzle)

var history = History<Sheet>.new()

// The sheet as this tab's latest move left it, which is where the history has got to.
var own_sheet = Sheet()

pub live can_undo = @stage is :placing and @history.can_undo()
pub live can_redo = @stage is :placing and @history.can_redo()

task open_case {
  restart on @case

  opened = @case
  @history.clear()
  @saved.change(it => it.bookmark(opened))
}

// An address that didn't name its case would reload as whichever one any tab had opened last.
task name_case {
  restart on router.url

  if router.query("case") != @case.name() { router.replace(address_of(@case)) }
}

// Undo mustn't erase what another tab has done.
fn hear_other_tab() {
  if @progress.sheet != @own_sheet { @history.clear() }
}

fn address_of(case: Case) -> Href { "?case={case.name()}" }

fn go_to(next: Case) {
  if next != @case { router.push(address_of(next)) }
}

pub fn change_weather(weather: Weather) {
  if weather != @case.weather { go_to(@saved.value.latest_in(weather)) }
}

pub fn leaf(steps: Int) { go_to(@case.plus(steps) else return) }

pub fn start_over() {
  @history.clear()
  save(Progress())
}

fn change(make_change: fn(edit Progress)) -> ignorable Bool {
  var changed = copy @progress
  make_change(edit changed)
  save(changed)
}

// A frozen tab misses what others save. If so, this catches up in place of saving, and returns
// false.
fn save(changed: Progress) -> ignorable Bool {
  (opened, seen) = (@case, copy @progress)
  is_recorded = @saved.change(it => it.record(opened, seen, changed))
  if is_recorded { @own_sheet = changed.sheet } else { @history.clear() }
  is_recorded
}

pub fn revise(sheet: Sheet) {
  before = copy @progress.sheet
  if sheet != before and set_sheet(sheet) { @history.record(before) }
}

pub fn step_back() {
  var sheet = copy @progress.sheet
  if @history.undo(edit sheet) { set_sheet(sheet) }
}

pub fn step_forward() {
  var sheet = copy @progress.sheet
  if @history.redo(edit sheet) { set_sheet(sheet) }
}

fn set_sheet(sheet: Sheet) -> ignorable Bool { change(it => it.revise(sheet, @puzzle)) }

pub fn answer(first: Visitor) { change(it => it.answer(first, @puzzle)) }

// These two return false if another tab has moved on from the sheet that the hint is for.
pub fn count_hint() -> Bool { change(it => it.count_hint()) }

pub fn count_giveaway() -> Bool { change(it => it.count_giveaway()) }
