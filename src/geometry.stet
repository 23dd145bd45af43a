// Places in a sketch, and how far apart they look.

// Lines and columns count from 1, as in an editor. A later line is nearer to the camera.
pub data Point { line: Int, column: Int }

// A typed character is about twice as tall as it's wide.
pub const columns_per_line = 2

// Distances are squared, in columns, so that they're whole numbers and a tie is exact.
pub fn squared_distance(a: Point, b: Point) -> Int {
  across = a.column - b.column
  down = (a.line - b.line) * columns_per_line
  across * across + down * down
}

pub fn Point.moved(self, down: Int, across: Int) -> Point {
  Point { line: @line + down, column: @column + across }
}

// A head is right below another if it's on the next line, and at most two columns to either side.
// This returns each place where that other may be.
pub fn Point.places_right_above(self) -> [Point; 5] {
  [@moved(-1, -2), @moved(-1, -1), @moved(-1, 0), @moved(-1, 1), @moved(-1, 2)]
}

pub fn Point.describe(self) -> Text { "line {@line}, column {@column}" }

expect squared_distance(Point { line: 1, column: 1 }, Point { line: 3, column: 4 }) == 25
