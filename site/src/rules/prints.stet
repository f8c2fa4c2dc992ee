// A print is one visitor's whole sole, somewhere on the mat and facing one of four ways.
import json { Json }
import ./mat { Square, column_of, row_of }
import ./visitors { Offset, Visitor }

// These are in clockwise order.
pub table Facing | phrase: Str {
  door           | "the door"
  right          | "right"
  street         | "the street"
  left           | "left"
}

Facing is Json

pub fn Facing.turned(self) -> Facing { Facing.all[(Int(self) + 1) % 4] }

fn Facing.rotate(self, part: Offset) -> Offset {
  match self {
    :door => part
    :right => Offset { right: -part.down, down: part.right }
    :street => Offset { right: -part.right, down: -part.down }
    :left => Offset { right: part.down, down: -part.right }
  }
}

// No part of a print can hang over the mat's edge.
pub data Print { visitor: Visitor, pivot: Square, facing: Facing }
  where fits(visitor, pivot, facing)

Print is Json

fn fits(visitor: Visitor, pivot: Square, facing: Facing) -> Bool {
  visitor.sole().all(part => landing(part, pivot, facing) is not none)
}

fn landing(part: Offset, pivot: Square, facing: Facing) -> Square? {
  turned = facing.rotate(part)
  mat.square_at(column_of(pivot) + turned.right, row_of(pivot) + turned.down)
}

pub fn Print.covers(self, square: Square) -> Bool {
  @visitor.sole().any(part => landing(part, @pivot, @facing) == square)
}

pub fn Print.squares(self) -> List<Square> {
  claim every square: Square { result.has(square) == @covers(square) }

  @visitor.sole().filter_map(part => landing(part, @pivot, @facing)).sorted()
}

pub fn Print.overlaps(self, other: Print) -> Bool {
  any square in 0..mat.square_count { @covers(square) and other.covers(square) }
}

// Every part of the sole marks a square of the mat, and no two parts mark the same one.
pub proof fn is_complete(print: Print, part: Offset, other: Offset) {
  require print.visitor.sole().has(part)

  spec place = landing(part, print.pivot, print.facing)
  claim place is some(square) and print.covers(square)
  claim other == part or landing(other, print.pivot, print.facing) != place
}

// Every print that this visitor could leave.
pub fn all_prints(visitor: Visitor) -> List<Print> {
  claim every print: Print { result.has(print) == (print.visitor == visitor) }

  Facing.all.flat_map(facing => prints_facing(visitor, facing))
}

fn prints_facing(visitor: Visitor, facing: Facing) -> List<Print> {
  claim every print: Print {
    result.has(print) == (print.visitor == visitor and print.facing == facing)
  }

  var found = List<Print>()
  for pivot in 0..mat.square_count {
    invariant every print: Print {
      found.has(print)
        == (print.visitor == visitor and print.facing == facing and print.pivot < pivot)
    }

    if fits(visitor, pivot, facing) { found.push(Print { visitor, pivot, facing }) }
  }

  found
}

// The print whose pivot is as close to `target` as the mat's edges allow.
pub fn print_near(visitor: Visitor, target: Square, facing: Facing) -> Print {
  claim result.visitor == visitor and result.facing == facing

  prints_facing(visitor, facing).min_by(print => distance(print.pivot, target))
    else panic("every sole fits somewhere")
}

// Slides the print as far as `to` is from `from`, or until it meets an edge.
pub fn Print.dragged(self, from: Square, to: Square) -> Print {
  column = column_of(@pivot) + column_of(to) - column_of(from)
  row = row_of(@pivot) + row_of(to) - row_of(from)
  print_near(@visitor, mat.nearest_square(column, row), @facing)
}

// Makes a quarter turn about a square. If an edge is in the way, the print still stays on that
// square where it can, so that another tap there turns it again.
pub fn Print.turned_about(self, pin: Square) -> Print {
  column = column_of(pin) - (row_of(@pivot) - row_of(pin))
  row = row_of(pin) + (column_of(@pivot) - column_of(pin))
  target = mat.nearest_square(column, row)
  prints_facing(@visitor, @facing.turned())
      .min_by(print => (not print.covers(pin), distance(print.pivot, target)))
    else panic("every sole fits somewhere")
}

fn distance(from: Square, to: Square) -> Int {
  (column_of(from) - column_of(to)).abs() + (row_of(from) - row_of(to)).abs()
}
