// What the panel tells the player to do with the tool in hand.
import ../rules/sheet { Kind }
import ../rules/visitors { Visitor }

pub fn for_stamp(visitor: Visitor, is_placed: Bool) -> Text {
  if is_placed {
    "Drag the {visitor.title}’s print to move it, or tap it to turn it. Then choose another sole."
  } else {
    "Press the mat to stamp the {visitor.title}’s print. It covers one square for each dot on the sole."
  }
}

// The stamp's words change as a sole is carried on and off the mat, so the panel leaves room for
// this.
pub const longest_for_stamp = for_stamp(:wizard, false)

pub fn for_pencil(visitor: Visitor, is_placed: Bool, kind: Kind) -> Text {
  if is_placed {
    "The {visitor.title} is already on the mat. Choose another visitor to pencil in."
  } else {
    "Press or sweep over the squares where the {visitor.title} {verb_for(kind)} have trodden. Press a {kind.title} to rub it out."
  }
}

table verb_for(kind: Kind) -> Str {
  :maybe => "may"
  :must  => "must"
  :cant  => "can’t"
}
