// How a print differs from its sketch: what's cropped away, and whether it's mirrored.
import ./geometry { Point }

// Lines or columns of the sketch, including both ends. With no `last`, it runs to the edge.
pub data Span { first: Int = 1, last: Int? = none }

// The crop is in the sketch's own lines and columns, whether or not the print is mirrored.
pub data View { columns: Span = Span {}, lines: Span = Span {}, is_mirrored: Bool = false }

pub fn View.shows(self, at: Point) -> Bool { @columns.has(at.column) and @lines.has(at.line) }

// Returns where a point is in the print. Only the differences between these places mean anything.
pub fn View.project(self, at: Point) -> Point {
  if @is_mirrored { Point { line: at.line, column: -at.column } } else { at }
}

fn Span.has(self, number: Int) -> Bool { @first <= number and number <= (@last else number) }

pub Span is Shown {
  fn text(self) -> Text {
    if @last is some(last) { "{@first}-{last}" } else { "{@first}-" }
  }
}

pub Span is FromText {
  misfit = "must be a rising range that counts from 1, such as 5-40, 5- or -40"

  fn read(text: Str) -> Span? {
    (from, some(to)) = text.cut('-') else return none
    first = if from.is_empty() { 1 } else { try read_position(from) }
    if to.is_empty() { return Span { first } }
    last = try read_position(to)
    if first <= last { Span { first, last } } else { none }
  }
}

fn read_position(digits: Str) -> Int? {
  number = try Int.of(try digits.to_u64())
  if number >= 1 { number } else { none }
}

test "a span may leave out either end" {
  expect Span.read("5-40") == Span { first: 5, last: 40 }
  expect Span.read("5-") == Span { first: 5 }
  expect Span.read("-40") == Span { last: 40 }
  expect Span.read(each("", "5", "0-3", "9-3", "1--3", "a-b", "1-99999999999999999999")) is none
}
