// What the player is holding, and what they're in the middle of doing with it. A gesture changes
// the game only when it ends, so one that's interrupted leaves nothing behind.
import ../rules/mat { Square }
import ../rules/pencil
import ../rules/prints { Facing, Print, print_near }
import ../rules/sheet { Kind, Mark, Sheet }
import ../rules/visitors { Visitor, visitor_count }
import ./game

// The print is as it lay when it was gripped. If `is_tap` lasts until it's let go, it turns.
data Carry { print: Print, grip: Square, is_tap: Bool = false }

// A stroke of the pencil marks all its squares, or if it began on a mark of the kind in hand, rubs
// that kind out of them all.
data Stroke { squares: Set<Square>, is_marking: Bool }

type Gesture = idle | carrying(Carry) | penciling(Stroke)

pub type Tool = stamp | pencil

pub var tool = Tool.stamp

// What the pencil writes.
pub var kind = Kind.maybe

pub var chosen = Visitor.postie

// The square that the pointer is on, or that the arrow keys have reached.
pub var cursor: Square? = none

// A finger leaves the cursor behind so that its square can be read, but isn't aiming there.
var is_aiming = false

var gesture = Gesture.idle

// No print is ever being carried while the pencil is in hand.
tested claim @tool == :stamp or @gesture is not :carrying(_)

// The way that each sole faces while it's off the mat.
var spare_facings = [Facing.door; visitor_count]

// The sheet as it would be if the gesture ended now.
pub live draft = with_gesture(game.progress.sheet)

// The draft without the marks of anyone who has been stamped. It's for showing, and is never saved.
pub live in_sight = @draft.in_sight(game.progress.sheet)

pub live preview = find_preview()

// Knowing the ways would give a Drizzle away.
pub live shows_ways = @tool == :pencil and game.case.weather != :drizzle

pub live can_fill_in = (way_count(@chosen) else 0) > 0

task start_afresh {
  restart on game.case

  pick_up(:stamp)
  @kind = :maybe
  @chosen = :postie
  @cursor = none
  @spare_facings.fill(:door)
}

fn with_gesture(take sheet: Sheet) -> Sheet {
  match @gesture {
    :idle => {}
    // A stamped visitor's marks are out of sight, so a stroke would change them unseen.
    :penciling(_) if sheet.print_of(@chosen) is not none => {}
    :penciling(stroke) => for square in stroke.squares {
      if stroke.is_marking { sheet.write(mark_at(square)) } else { sheet.rub_out(mark_at(square)) }
    }
    :carrying(carry) => if @cursor is some(square) {
      sheet.place(carry.print.dragged(carry.grip, square))
    } else {
      sheet.lift(carry.print.visitor)
    }
  }

  sheet
}

fn find_preview() -> Print? {
  if game.stage is not :placing or @tool == :pencil or not @is_aiming { return none }
  if @draft.print_of(@chosen) is not none { return none }
  print_at(try @cursor)
}

fn print_at(square: Square) -> Print { print_near(@chosen, square, facing_of(@chosen)) }

fn mark_at(square: Square) -> Mark { Mark { square, visitor: @chosen, kind: @kind } }

pub fn facing_of(visitor: Visitor) -> Facing {
  @draft.print_of(visitor)?.facing else @spare_facings[Int(visitor)]
}

// Returns none unless the visitor's card counts their ways.
pub fn way_count(visitor: Visitor) -> Int? {
  if @shows_ways { pencil.ways(@draft, visitor, game.puzzle.clues)?.size } else { none }
}

pub fn choose(visitor: Visitor) {
  cancel()
  @chosen = visitor
}

pub fn pick_up(new_tool: Tool) {
  cancel()
  @tool = new_tool
}

pub fn choose_kind(new_kind: Kind) {
  cancel()
  @kind = new_kind
}

pub fn point_at(square: Square?, can_hover: Bool = true) {
  if square is some(reached) and edit @gesture is :penciling(stroke) {
    // A quick pointer crosses several squares between two events.
    for crossed in mat.line(@cursor else reached, reached) { stroke.squares.add(crossed) }
  }

  if square != @cursor and edit @gesture is :carrying(carry) { carry.is_tap = false }
  @cursor = square
  @is_aiming = can_hover
}

// The first step puts the cursor in the middle of the mat.
pub fn step(right: Int, down: Int) {
  square = @cursor else return point_at(mat.middle)
  point_at(mat.nearest_square(mat.column_of(square) + right, mat.row_of(square) + down))
}

// The keyboard can't drag, so this brings the chosen print to the cursor from wherever it is.
pub fn use_tool() {
  square = @cursor else return
  if @tool == :stamp { return change_sheet(sheet => sheet.place(print_at(square))) }
  cancel()
  press()
  release()
}

pub fn press() {
  square = @cursor else return
  if game.stage is not :placing { return }
  match @tool {
    :stamp => start_carrying(square)
    :pencil => @gesture = :penciling(Stroke {
      squares: Set.of([square]),
      is_marking: not @draft.has_mark(mark_at(square)),
    })
  }
}

// Starts to place the chosen sole, or if that's on the mat already, grips the print that's here.
fn start_carrying(square: Square) {
  if @draft.print_of(@chosen) is none {
    print = print_at(square)
    @gesture = :carrying(Carry { print, grip: print.pivot })
    return
  }

  treaders = @draft.treaders(square)
  is_tap = treaders.has(@chosen)
  if not is_tap { @chosen = treaders.last() else return }
  print = @draft.print_of(@chosen) else return
  @gesture = :carrying(Carry { print, grip: square, is_tap })
}

// Starts to carry a sole from its card toward the mat.
pub fn carry_in(visitor: Visitor) {
  pick_up(:stamp)
  choose(visitor)
  print = print_at(mat.middle)
  @gesture = :carrying(Carry { print, grip: print.pivot })
}

pub fn release() {
  if @gesture is :idle { return }
  if @gesture is :carrying(carry) {
    @spare_facings[Int(@chosen)] = carry.print.facing
    if carry.is_tap { turn() }
  }

  game.revise(@draft)
  cancel()
}

pub fn cancel() { @gesture = :idle }

pub fn turn() {
  if edit @gesture is :carrying(carry) {
    carry.print = carry.print.turned_about(carry.grip)
    carry.is_tap = false
  } else if @draft.print_of(@chosen) is some(print) {
    turned = print.turned_about(print.pivot)
    change_sheet(sheet => sheet.place(turned))
  } else {
    @spare_facings[Int(@chosen)] = facing_of(@chosen).turned()
  }
}

pub fn lift() {
  cancel()
  @spare_facings[Int(@chosen)] = facing_of(@chosen)
  change_sheet(sheet => sheet.lift(@chosen))
}

pub fn fill_in() {
  change_sheet(sheet => pencil.fill_in(edit sheet, @chosen, game.puzzle.clues))
}

pub fn erase_marks() { change_sheet(sheet => sheet.erase_marks()) }

fn change_sheet(make_change: fn(edit Sheet)) {
  cancel()
  var sheet = copy game.progress.sheet
  make_change(edit sheet)
  game.revise(sheet)
}
