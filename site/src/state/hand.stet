// What the player is holding. commands.stet says when it may change.
import ../rules/prints { Facing }
import ../rules/sheet { Kind }
import ../rules/visitors { Visitor, visitor_count }
import ./game

pub type Tool = stamp | pencil

pub var tool = Tool.stamp

// What the pencil writes.
pub var kind = Kind.maybe

pub var chosen = Visitor.postie

// The way that each sole faces while it's off the mat.
pub var spare_facings = [Facing.door; visitor_count]

task start_afresh {
  restart on game.case

  @tool = :stamp
  @kind = :maybe
  @chosen = :postie
  @spare_facings.fill(:door)
}

pub fn pick_up(new_tool: Tool) { @tool = new_tool }

pub fn choose_kind(new_kind: Kind) { @kind = new_kind }

pub fn choose(visitor: Visitor) { @chosen = visitor }

// Sets the way that the chosen sole faces while it's off the mat.
pub fn face(facing: Facing) { @spare_facings[Int(@chosen)] = facing }
