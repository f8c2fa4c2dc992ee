// What the panel shows while the prints are being placed.
import ../rules/pencil
import ../rules/visitors { Visitor }
import ./game
import ./hand
import ./sheets

pub live is_chosen_placed = sheets.is_placed(hand.chosen)

// Knowing the ways would give a Drizzle away.
pub live shows_ways = hand.tool == :pencil and game.case.weather != :drizzle

pub live can_fill_in = (way_count(hand.chosen) else 0) > 0

// Returns none unless the visitor's card counts their ways.
pub fn way_count(visitor: Visitor) -> Int? {
  if @shows_ways { pencil.ways(sheets.draft, visitor, game.puzzle.clues)?.size } else { none }
}
