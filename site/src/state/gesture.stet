// Where the player is pointing, and what they're in the middle of doing there. A gesture changes
// the game only when it ends, so one that's called off leaves nothing behind.
import ../rules/mat { Square }
import ../rules/prints { Print, print_near }
import ../rules/sheet { Mark, Sheet }
import ../rules/visitors { Visitor }
import ./game
import ./hand
import ./sheets

// The print is as it lay when it was gripped. If `is_tap` lasts until it's let go, it turns.
data Carry { print: Print, grip: Square, is_tap: Bool = false }

// A stroke of the pencil marks all its squares, or if it began on a mark of the kind in hand, rubs
// that kind out of them all.
data Stroke { squares: Set<Square>, is_marking: Bool }

type Gesture = idle | carrying(Carry) | penciling(Stroke)

var gesture = Gesture.idle

// No print is ever being carried while the pencil is in hand.
tested claim hand.tool == :stamp or @gesture is not :carrying(_)

// The square that the pointer is on, or that the arrow keys have reached.
pub var cursor: Square? = none

// A finger leaves the cursor behind so that its square can be read, but isn't aiming there.
var is_aiming = false

// Where a press would put the chosen sole.
pub live preview = find_preview()

task start_afresh {
  restart on game.case

  cancel()
  @cursor = none
}

// What ending the gesture now would make of this sheet.
pub fn applied_to(take sheet: Sheet) -> Sheet {
  match @gesture {
    :idle => {}
    // A stamped visitor's marks are out of sight, so a stroke would change them unseen.
    :penciling(_) if sheets.is_stamped(hand.chosen) => {}
    :penciling(stroke) => for square in stroke.squares {
      if stroke.is_marking { sheet.write(mark_at(square)) } else { sheet.rub_out(mark_at(square)) }
    }
    :carrying(carry) => if @cursor is some(square) {
      sheet.place(carry.print.dragged(carry.grip, square))
    } else {
      sheet.lift(carry.print.visitor)
    }
  }

  sheet
}

fn find_preview() -> Print? {
  if game.stage is not :placing or hand.tool == :pencil or not @is_aiming { return none }
  if sheets.is_placed(hand.chosen) { return none }
  print_at(try @cursor)
}

fn print_at(square: Square) -> Print {
  print_near(hand.chosen, square, sheets.facing_of(hand.chosen))
}

fn mark_at(square: Square) -> Mark { Mark { square, visitor: hand.chosen, kind: hand.kind } }

pub fn point_at(square: Square?, can_hover: Bool = true) {
  if square is some(reached) and edit @gesture is :penciling(stroke) {
    // A quick pointer crosses several squares between two events.
    for crossed in mat.line(@cursor else reached, reached) { stroke.squares.add(crossed) }
  }

  if square != @cursor and edit @gesture is :carrying(carry) { carry.is_tap = false }
  @cursor = square
  @is_aiming = can_hover
}

// The first step puts the cursor in the middle of the mat.
pub fn step(right: Int, down: Int) {
  square = @cursor else return point_at(mat.middle)
  point_at(mat.nearest_square(mat.column_of(square) + right, mat.row_of(square) + down))
}

// The keyboard can't drag, so this brings the chosen print to the cursor from wherever it is.
pub fn use_tool() {
  square = @cursor else return
  cancel()
  if hand.tool == :stamp { return sheets.change(sheet => sheet.place(print_at(square))) }
  press()
  release()
}

pub fn press() {
  square = @cursor else return
  if game.stage is not :placing { return }
  match hand.tool {
    :stamp => start_carrying(square)
    :pencil => @gesture = :penciling(Stroke {
      squares: Set.of([square]),
      is_marking: not sheets.draft.has_mark(mark_at(square)),
    })
  }
}

// Starts to place the chosen sole, or if that's on the mat already, grips the print that's here.
fn start_carrying(square: Square) {
  if not sheets.is_placed(hand.chosen) { return carry_new_print(square) }
  treaders = sheets.draft.treaders(square)
  is_tap = treaders.has(hand.chosen)
  if not is_tap { hand.choose(treaders.last() else return) }
  print = sheets.draft.print_of(hand.chosen) else return
  @gesture = :carrying(Carry { print, grip: square, is_tap })
}

// Starts to carry a sole from its card toward the mat.
pub fn carry_in(visitor: Visitor) {
  cancel()
  hand.pick_up(:stamp)
  hand.choose(visitor)
  carry_new_print(mat.middle)
}

fn carry_new_print(square: Square) {
  print = print_at(square)
  @gesture = :carrying(Carry { print, grip: print.pivot })
}

pub fn is_carrying() -> Bool { @gesture is :carrying(_) }

pub fn turn_carried_print() {
  if edit @gesture is :carrying(carry) {
    carry.print = carry.print.turned_about(carry.grip)
    carry.is_tap = false
  }
}

pub fn release() {
  if @gesture is :idle { return }
  if @gesture is :carrying(carry) {
    hand.face(carry.print.facing)
    if carry.is_tap { turn_carried_print() }
  }

  game.revise(sheets.draft)
  cancel()
}

pub fn cancel() { @gesture = :idle }
