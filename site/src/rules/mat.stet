// The mat's grid. The front door is beyond its top edge.

pub const columns = 7
pub const rows = 5
pub const square_count = columns * rows

// Squares are numbered in reading order.
pub type Square = Int where 0 <= it < square_count

pub const middle: Square = square_count / 2

pub fn column_of(square: Square) -> Int { square % columns }

pub fn row_of(square: Square) -> Int { square / columns }

// Returns none for a place that's off the mat.
pub fn square_at(column: Int, row: Int) -> Square? {
  if 0 <= column < columns and 0 <= row < rows { row * columns + column } else { none }
}

pub fn nearest_square(column: Int, row: Int) -> Square {
  row.clamp(0, rows - 1) * columns + column.clamp(0, columns - 1)
}

// The squares along a straight line, with both of its ends.
pub fn line(from: Square, to: Square) -> List<Square> {
  (right, down) = (column_of(to) - column_of(from), row_of(to) - row_of(from))
  steps = max(right.abs(), down.abs())
  if steps == 0 { return [from] }
  List.filled_by(
    steps + 1,
    step => nearest_square(
      column_of(from) + (right * step + steps / 2).floor_div(steps),
      row_of(from) + (down * step + steps / 2).floor_div(steps),
    ),
  )
}

pub fn squares_where(is_wanted: fn(Square) -> Bool) -> List<Square> {
  claim every square: Square { result.has(square) == is_wanted(square) }

  var found = List<Square>()
  for square in 0..square_count {
    if is_wanted(square) { found.push(square) }
  }

  found
}

pub const column_names: List<Text> = ["A", "B", "C", "D", "E", "F", "G"]

pub fn name_of(square: Square) -> Text { "{column_names[column_of(square)]}{row_of(square) + 1}" }

expect name_of(0) == "A1" and name_of(9) == "C2" and name_of(34) == "G5"
expect square_at(2, 1) == 9 and square_at(7, 0) is none and square_at(0, -1) is none
expect nearest_square(-3, 9) == 28
