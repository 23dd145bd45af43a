import random
import server/scenarios { CommandResult, run_command }
import ./canvas { Canvas, one_letter_name }
import ./main { with_tool }
import ./output
import ./report
import ./view { View }

fn find_heads(heads: [Point]) -> List<Run> { find(heads).map(row => row.heads) }

// In a drawing, each head is the number of the row that it should be found in, from the back, or
// x if it's between rows.
fn expect_rows(drawing: [Str]) {
  var heads = List<Point>(), expected = List<Run>()
  for line, typed in drawing {
    for column, byte in typed.bytes {
      if byte == ' ' { continue }
      head = Point { line: line + 1, column: column + 1 }
      heads.push(head)
      number = byte.to_digit(10) else continue
      expected.grow_to(number, [])
      expected[number - 1].push(head)
    }
  }

  expect find_heads(heads) == expected.map(row => row.sorted_by(head => head.column))
}

test "straight rows, in line or staggered" {
  expect_rows(["1"])
  expect_rows(["111"])
  expect_rows(["1   1   1", "2   2   2", "3   3   3"])
  expect_rows(["1             1             1", "", "       2             2"])
}

test "tall and short people share a row" {
  expect_rows([
    "1         1    1         1",
    "     1              1",
    "",
    "        2",
    "   2         2    2",
  ])
}

test "the ends of a curved row may be level with the middle of the next" {
  expect_rows([
    "          1    1",
    "     1              1",
    "1         2    2         1",
    "     2              2",
    "2                        2",
  ])
}

test "a row may curve steeply at its ends" {
  expect_rows([
    "1                                   1",
    "",
    "       1                     1",
    "              1       1",
    "",
    "       2                     2",
    "              2       2",
  ])
}

test "a steep curve goes on, even if its outermost people stand closest" {
  expect_rows([
    "1                                                     1",
    "",
    "       1                                       1",
    "",
    "                 1                   1",
    "                           1",
  ])
}

test "a row goes on past a wide gap" {
  expect_rows(["1   1                   1   1", "", "", "2   2   2   2   2   2   2   2"])
}

test "a row with a wide gap doesn't jump to the row that's seated in the gap" {
  expect_rows([
    "1      1                           1      1",
    "",
    "              2      2      2      2      2",
  ])
  expect_rows([
    "1                           1      1",
    "",
    "       2                    2      2      2      2      2",
  ])
  expect_rows([
    "                                          1",
    "1      1                           1",
    "",
    "              2      2      2",
  ])
}

test "a short row at the low end of a slope is still behind" {
  expect_rows([
    "2",
    "    2",
    "        2",
    "            2           1",
    "                2           1",
    "                    2",
    "                        2",
    "                            2",
  ])
}

test "a short row is in front of the row that bends over it, however low that row's ends are" {
  expect_rows([
    "1                                           1",
    "    1                                   1",
    "        1                           1",
    "            1                   1",
    "                1           1",
    "                    1   1",
    "",
    "",
    "                    2   2",
    "                2           2",
    "            2                   2",
    "        2           3   3           2",
    "    2                                   2",
  ])
}

test "someone halfway between two rows joins neither, and doesn't join them together" {
  expect_rows(["1       1       1", "           x", "2       2       2"])
  expect_rows(["1       1       1", "        x", "2       2       2"])
  expect_rows(["1     1     1", "", "         x", "", "   2     2     2"])
}

test "someone alone behind or in front isn't a row" {
  expect_rows(["       x", "", "1    1    1    1", "     x"])
}

test "a few children between two rows, or on laps, aren't a row" {
  expect_rows(["1   1   1   1   1", "", "  x           x", "", "2   2   2   2   2"])
  expect_rows(["1   1   1   1   1", "    x        x"])
}

test "three at most are between rows for being widely spaced" {
  long = "1 1 1 1 1 1 1 1 1 1"
  expect_rows([long, "", " x     x     x", "", long.replace("1", "2")])
  expect_rows([long, "", " 2    2    2    2", "", long.replace("1", "3")])
}

test "four who are widely spaced between longer rows are a row" with scenarios {
  with_tool(() => {
    typed = """
      @ Sy      @ Ba      @ Ly      @ Bo      @ Ka      @ Sow     @ Dia     @ Fall


           @ Oumar             @ Fanta             @ Issa              @ Nana


      @ Awa     @ Ami     @ Ali     @ Sira    @ Bala    @ Oury    @ Sidi    @ Tata

      """
    expect run_command("", input: typed) == CommandResult {
      stdout: """
        Back row, left to right: Sy, Ba, Ly, Bo, Ka, Sow, Dia, Fall.
        Middle row, left to right: Oumar, Fanta, Issa, Nana.
        Front row, left to right: Awa, Ami, Ali, Sira, Bala, Oury, Sidi, Tata.

        Key

          1         2         3         4         5         6         7         8


               9                   10                  11                  12


          13        14        15        16        17        18        19        20

         1  Sy     back row
         2  Ba     back row
         3  Ly     back row
         4  Bo     back row
         5  Ka     back row
         6  Sow    back row
         7  Dia    back row
         8  Fall   back row
         9  Oumar  middle row
        10  Fanta  middle row
        11  Issa   middle row
        12  Nana   middle row
        13  Awa    front row
        14  Ami    front row
        15  Ali    front row
        16  Sira   front row
        17  Bala   front row
        18  Oury   front row
        19  Sidi   front row
        20  Tata   front row

        """,
    }
  })
}

test "more than three children on laps still aren't a row" {
  long = "1  1  1  1  1  1  1  1  1  1"
  expect_rows([long, "x     x     x     x"])
  expect_rows([
    long,
    "",
    "",
    " 2     2     2     2     2",
    " x     x           x     x",
    "",
    "",
    long.replace("1", "3"),
  ])
}

test "four children on the laps of a widely spaced row are between rows" with scenarios {
  with_tool(() => {
    typed = """
      @ Sy      @ Ba      @ Ly      @ Bo      @ Ka      @ Sow     @ Dia     @ Fall


           @ Oumar             @ Fanta             @ Issa              @ Nana
           @ Adi               @ Bibi              @ Coco              @ Didi


      @ Awa     @ Ami     @ Ali     @ Sira    @ Bala    @ Oury    @ Sidi    @ Tata

      """
    expect run_command("", input: typed) == CommandResult {
      stdout: """
        Back row, left to right: Sy, Ba, Ly, Bo, Ka, Sow, Dia, Fall.
        Middle row, left to right: Oumar, Fanta, Issa, Nana.
        Front row, left to right: Awa, Ami, Ali, Sira, Bala, Oury, Sidi, Tata.
        In front of Oumar: Adi.
        In front of Fanta: Bibi.
        In front of Issa: Coco.
        In front of Nana: Didi.

        Key

          1         2         3         4         5         6         7         8


               9                   10                  11                  12
               21                  22                  23                  24


          13        14        15        16        17        18        19        20

         1  Sy     back row
         2  Ba     back row
         3  Ly     back row
         4  Bo     back row
         5  Ka     back row
         6  Sow    back row
         7  Dia    back row
         8  Fall   back row
         9  Oumar  middle row
        10  Fanta  middle row
        11  Issa   middle row
        12  Nana   middle row
        13  Awa    front row
        14  Ami    front row
        15  Ali    front row
        16  Sira   front row
        17  Bala   front row
        18  Oury   front row
        19  Sidi   front row
        20  Tata   front row
        21  Adi    in front of Oumar
        22  Bibi   in front of Fanta
        23  Coco   in front of Issa
        24  Didi   in front of Nana

        """,
    }
  })
}

test "a few people side by side are a row, wherever it is" {
  expect_rows(["1   1   1   1   1   1", "", "      2   2   2", "", "3   3   3   3   3   3"])
  expect_rows(["    1   1", "", "2   2   2   2   2", "", "    3   3"])
}

test "people who are all one behind another are a row each" { expect_rows(["1", "2", "", "3"]) }

type Spacing = Int where 4 <= it <= 16
type RowSize = Int where 3 <= it <= 9
type Bend = Int where -1 <= it <= 1

// Centered rows, three lines apart, that bend by one line for every two places from the middle.
test "curved rows of any length are recovered" (sizes: [RowSize; 3], spacing: Spacing, bend: Bend) {
  var expected = List<Run>()
  for depth, size in sizes {
    expected.push(List.filled_by(size, place => {
      half_places = 2 * place - (size - 1)
      Point {
        line: 10 + 3 * depth + bend * (half_places.abs() / 4),
        column: 100 + half_places * spacing / 2,
      }
    }))
  }

  expect find_heads(expected.flat_map(row => row).sorted_by(head => (head.line, head.column)))
    == expected
}

// Each head is between two of the next row's, and on one side it's only two lines from them.
test "steep, staggered curves are recovered if they're three lines apart" {
  (size, spacing, bend) = (each(3..=9), each(4, 6, 10, 16), each(-1, 1))
  expected = [0, 1, 2].map(depth => List.filled_by(size + depth % 2, place => {
    half_places = 2 * place - (size + depth % 2 - 1)
    Point {
      line: 10 + 3 * depth + bend * (half_places.abs() / 2),
      column: 100 + half_places * spacing / 2,
    }
  }))

  expect find_heads(expected.flat_map(row => row).sorted_by(head => (head.line, head.column)))
    == expected
}

type Coordinate = Int where 1 <= it <= 14

test "in any crowd, no head is in two rows, and each row runs left to right" (
  places: List<(Coordinate, Coordinate)>,
) {
  heads = Set.of(places.map(((line, column)) => Point { line, column })).keys()
  found = find_heads(heads)
  members = found.flat_map(row => row)
  expect Set.of(members).size == members.size and members.all(head => heads.has(head))
  expect found.is_empty() == heads.is_empty()
  for row in found {
    for i in 1..row.size { expect row[i - 1].column < row[i].column }
  }
}

// The tests below hold the command to the limits in README.md, under "When the rows are sure".

type Curve = straight | uneven | arch | dip | uneven_arch

// Every gap is at least `narrowest` columns, and is under one and a half times that.
fn draw_row(edit rng: random.Rng, curve: Curve, narrowest: Int) -> Run {
  size = rng.between(2, 12)
  widest = (3 * narrowest - 1) / 2
  var row = Run(), at = Point { line: 100, column: 1 }
  for place in 1..=size {
    row.push(at)
    outward = (2 * place - size).sign()
    down = match curve {
      :straight => 0
      :uneven => rng.between(-1, 1)
      :arch => outward
      :dip => -outward
      :uneven_arch => if rng.chance(0.6) { outward } else { rng.between(-1, 1) }
    }

    at = at.moved(down, [narrowest, widest, rng.between(narrowest, widest)][rng.below(3)])
  }

  // Each row takes in column 200, so that they all overlap.
  across = 200 - rng.between(1, row[size - 1].column)
  row.map(head => head.moved(0, across))
}

// The nearest head on each side of a column, if the row reaches that far.
fn model_flanks(row: Run, column: Int) -> List<Point> {
  left = row.last_where(head => head.column <= column) else return []
  right = row.first_where(head => head.column >= column) else return []
  [left, right]
}

// How many lines apart two rows are where they come closest.
fn lines_apart(back: Run, front: Run) -> Int {
  below =
    back.flat_map(head => model_flanks(front, head.column).map(other => other.line - head.line))
  above =
    front.flat_map(head => model_flanks(back, head.column).map(other => head.line - other.line))
  (below + above).min() else panic("the rows overlap")
}

// Most rows come just as close to one behind them as `least_apart` allows.
fn draw_rows(edit rng: random.Rng, curves: [Curve], least_apart: Int) -> List<Run> {
  narrowest = rng.between(3, 12)
  var drawn = List<Run>()
  for _ in 0..rng.between(1, 5) {
    curve = curves[rng.below(curves.size)]
    row = draw_row(edit rng, curve, narrowest)
    closest = drawn.map(back => lines_apart(back, row)).min() else least_apart
    down = least_apart - closest + if rng.chance(0.7) { 0 } else { rng.between(1, 4) }
    drawn.push(row.map(head => head.moved(down, 0)))
  }

  drawn
}

// Puts a child right below each of up to `most` people in the row.
fn draw_laps(edit rng: random.Rng, row: Run, most: Size) -> List<Point> {
  count = rng.between(0, most)
  rng.sample(row, count).map(sitter => sitter.moved(1, 0))
}

// The caption has to list just these rows, from the back, and then the children.
fn expect_caption(drawn: [Run], children: [Point], child_mark: Str, is_mirrored: Bool) {
  var canvas = Canvas {}, names = Map<Point, Text>()
  for number, head in drawn.flat_map(row => row) + children {
    names[head] = one_letter_name(number)
    canvas.write(
      head,
      "{if children.has(head) { child_mark } else { "@" }}{one_letter_name(number)}",
    )
  }

  made = report.make(canvas.typed(), View { is_mirrored })
  listed = output.sentences(made.text).map(sentence => output.names_in(sentence))
  expected = drawn.map(
    row => (if is_mirrored { row.reversed() } else { row }).filter_map(head => names.get(head))
  )
  expect listed.first_items(drawn.size) == expected
  expect listed[drawn.size..].flat_map(group => group).sorted()
    == children.filter_map(head => names.get(head)).sorted()
  expect made.queries == []
}

test "rows of any shape are printed from the back if they stay three lines apart" (
  seed: u64,
  is_mirrored: Bool,
) {
  var rng = random.new(seed)
  drawn = draw_rows(edit rng, Curve.all, least_apart: 3)
  var children = List<Point>()
  for row in drawn { children.append(draw_laps(edit rng, row, most: row.size)) }
  expect_caption(drawn, children, "*", is_mirrored)
}

test "straight rows need only be two lines apart" (seed: u64, is_mirrored: Bool) {
  var rng = random.new(seed)
  drawn = draw_rows(edit rng, [:straight], least_apart: 2)
  var children = List<Point>()
  for row in drawn { children.append(draw_laps(edit rng, row, most: row.size)) }
  expect_caption(drawn, children, "*", is_mirrored)
}

// Each row is on a line of its own, starts anywhere, and has gaps of any width.
fn draw_loose_rows(edit rng: random.Rng) -> List<Run> {
  var drawn = List<Run>(), line = 1
  for _ in 0..rng.between(2, 5) {
    var row = Run(), column = rng.between(1, 60)
    for _ in 0..rng.between(2, 8) {
      row.push(Point { line, column })
      column += if rng.chance(0.25) { rng.between(11, 60) } else { rng.between(1, 10) }
    }

    drawn.push(row)
    line += if rng.chance(0.8) { 2 } else { 3 }
  }

  drawn
}

test "straight rows are never mixed or split, whatever their gaps" (seed: u64) {
  var rng = random.new(seed)
  drawn = draw_loose_rows(edit rng)
  found = find_heads(drawn.flat_map(row => row))
  expect found == drawn.filter(row => found.has(row))

  // Only two or three may be left out, as being between rows, with much longer ones on both sides.
  for index, row in drawn {
    expect found.has(row)
      or (row.size <= 3
        and drawn[..index].any(other => other.size >= 2 * row.size)
        and drawn[index + 1..].any(other => other.size >= 2 * row.size))
  }
}

// Each row is spread evenly across the group, so the short ones are widely spaced.
test "four or more are a row, however long the rows around them are" (
  seed: u64,
  is_mirrored: Bool,
) {
  var rng = random.new(seed), drawn = List<Run>(), line = 1
  for _ in 0..rng.between(3, 6) {
    size = if rng.chance(0.5) { rng.between(4, 10) } else { rng.between(8, 30) }
    drawn.push(List.filled_by(size, place => Point { line, column: 60 * (2 * place + 1) / size }))
    line += rng.between(2, 4)
  }

  expect_caption(drawn, [], "*", is_mirrored)
}

test "children on half the laps need no mark, if rows are straight and four lines apart" (
  seed: u64,
  is_mirrored: Bool,
) {
  var rng = random.new(seed)
  drawn = draw_rows(edit rng, [:straight], least_apart: 4)
  var children = List<Point>()
  for row in drawn {
    children.append(draw_laps(edit rng, row, most: row.size / 2))
  }

  expect_caption(drawn, children, "@", is_mirrored)
}
