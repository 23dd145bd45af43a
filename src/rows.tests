// In a drawing, each head is the number of the row that it should be found in, from the back, or
// x if it's between rows.
fn expect_rows(drawing: [Str]) {
  var heads = List<Point>(), expected = List<Row>()
  for line, typed in drawing {
    for column, byte in typed.bytes {
      if byte == ' ' { continue }
      head = Point { line: line + 1, column: column + 1 }
      heads.push(head)
      number = byte.to_digit(10) else continue
      expected.grow_to(number, [])
      expected[number - 1].push(head)
    }
  }

  expect find(heads) == expected.map(row => row.sorted_by(head => head.column))
}

test "straight rows, in line or staggered" {
  expect_rows(["1"])
  expect_rows(["111"])
  expect_rows(["1   1   1", "2   2   2", "3   3   3"])
  expect_rows(["1             1             1", "", "       2             2"])
}

test "tall and short people share a row" {
  expect_rows([
    "1         1    1         1",
    "     1              1",
    "",
    "        2",
    "   2         2    2",
  ])
}

test "the ends of a curved row may be level with the middle of the next" {
  expect_rows([
    "          1    1",
    "     1              1",
    "1         2    2         1",
    "     2              2",
    "2                        2",
  ])
}

test "a row may curve steeply at its ends" {
  expect_rows([
    "1                                   1",
    "",
    "       1                     1",
    "              1       1",
    "",
    "       2                     2",
    "              2       2",
  ])
}

test "a row goes on past a wide gap" {
  expect_rows(["1   1                   1   1", "", "", "2   2   2   2   2   2   2   2"])
}

test "a short row at the low end of a slope is still behind" {
  expect_rows([
    "2",
    "    2",
    "        2",
    "            2           1",
    "                2           1",
    "                    2",
    "                        2",
    "                            2",
  ])
}

test "someone halfway between two rows joins neither, and doesn't join them together" {
  expect_rows(["1       1       1", "           x", "2       2       2"])
  expect_rows(["1       1       1", "        x", "2       2       2"])
  expect_rows(["1     1     1", "", "         x", "", "   2     2     2"])
}

test "someone alone behind or in front isn't a row" {
  expect_rows(["       x", "", "1    1    1    1", "     x"])
}

test "a few children between two rows, or on laps, aren't a row" {
  expect_rows(["1   1   1   1   1", "", "  x           x", "", "2   2   2   2   2"])
  expect_rows(["1   1   1   1   1", "    x        x"])
}

test "a few people side by side are a row, wherever it is" {
  expect_rows(["1   1   1   1   1   1", "", "      2   2   2", "", "3   3   3   3   3   3"])
  expect_rows(["    1   1", "", "2   2   2   2   2", "", "    3   3"])
}

test "people who are all one behind another are a row each" { expect_rows(["1", "2", "", "3"]) }

type Spacing = Int where 4 <= it <= 16
type RowSize = Int where 3 <= it <= 9
type Bend = Int where -1 <= it <= 1

// Centered rows, three lines apart, that bend by one line for every two places from the middle.
test "curved rows of any length are recovered" (sizes: [RowSize; 3], spacing: Spacing, bend: Bend) {
  var expected = List<Row>()
  for depth, size in sizes {
    expected.push(List.filled_by(size, place => {
      half_places = 2 * place - (size - 1)
      Point {
        line: 10 + 3 * depth + bend * (half_places.abs() / 4),
        column: 100 + half_places * spacing / 2,
      }
    }))
  }

  expect find(expected.flat_map(row => row).sorted_by(head => (head.line, head.column))) == expected
}

type Coordinate = Int where 1 <= it <= 14

test "in any crowd, no head is in two rows, and each row runs left to right" (
  places: List<(Coordinate, Coordinate)>,
) {
  heads = Set.of(places.map(((line, column)) => Point { line, column })).keys()
  found = find(heads)
  members = found.flat_map(row => row)
  expect Set.of(members).size == members.size and members.all(head => heads.has(head))
  expect found.is_empty() == heads.is_empty()
  for row in found {
    for i in 1..row.size { expect row[i - 1].column < row[i].column }
  }
}
