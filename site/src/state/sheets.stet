// The three versions of the player's sheet, and which to read when.
import ../rules/prints { Facing }
import ../rules/sheet { Sheet }
import ../rules/visitors { Visitor }
import ./game
import ./gesture
import ./hand

// The sheet as the last finished move left it. Read this to make a move, and for whatever waits for
// a gesture to end, such as the mat's words and its hints.
pub live saved = game.progress.sheet

// The sheet as it would be if the gesture ended now. Read this for whatever follows the pointer:
// the prints, the red and dashed frames, and the panel.
pub live draft = gesture.applied_to(@saved)

// The draft without the marks of anyone who has been stamped. Read this to draw or name marks.
// Never save it, since the hidden marks would be lost.
pub live in_sight = @draft.in_sight(@saved)

// A visitor is placed as soon as their sole is over the mat, and stamped once it's let go there.
pub fn is_placed(visitor: Visitor) -> Bool { @draft.print_of(visitor) is not none }

pub fn is_stamped(visitor: Visitor) -> Bool { @saved.print_of(visitor) is not none }

// The way that a sole faces, on the mat or off it.
pub fn facing_of(visitor: Visitor) -> Facing {
  @draft.print_of(visitor)?.facing else hand.spare_facings[Int(visitor)]
}

// Changes the saved sheet, as one step of Undo.
pub fn change(make_change: fn(edit Sheet)) {
  var sheet = copy @saved
  make_change(edit sheet)
  game.revise(sheet)
}
