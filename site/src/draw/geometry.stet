// Where things are in the picture, which is measured in its own units and scaled to fit the screen.
import ../rules/mat { Square }

pub const side = 100.0
pub const grid_left = 50.0
pub const grid_top = 96.0
pub const grid_width: F64 = side * F64(mat.columns)
pub const grid_height: F64 = side * F64(mat.rows)
pub const width: F64 = grid_width + 2.0 * grid_left
pub const height: F64 = grid_top + grid_height + 54.0

// A canvas has this many pixels to a unit, which keeps it sharp on a dense screen.
pub const density = 2.0

pub data Point { x: F64, y: F64 }

pub fn Point.distance_to(self, other: Point) -> F64 { (@x - other.x).hypot(@y - other.y) }

pub fn center_of(square: Square) -> Point {
  Point {
    x: grid_left + (F64(mat.column_of(square)) + 0.5) * side,
    y: grid_top + (F64(mat.row_of(square)) + 0.5) * side,
  }
}

// The point is in pixels from the corner of a picture that's shown `shown_width` pixels wide.
pub fn square_under(point: Point, shown_width: F64) -> Square? {
  scale = width / shown_width
  column = try ((point.x * scale - grid_left) / side).floor().to_int()
  row = try ((point.y * scale - grid_top) / side).floor().to_int()
  mat.square_at(column, row)
}

expect square_under(Point { x: 49.0, y: 150.0 }, 800.0) is none
expect square_under(Point { x: 374.0, y: 297.0 }, 400.0) == 34

test "a square's center is in that square" (square: Square) {
  expect square_under(center_of(square), width) == square
}
