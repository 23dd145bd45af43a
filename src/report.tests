// These tests compare who is listed, and by what name, with a plain model that calls none of the
// code.
import ./output { entries_in_key, names_in_caption, numbers_in_plan }
import ./view { Span, columns, family }

type Cell = head | child | name | level | upright | falling | corner
type Coordinate = Int where 1 <= it <= 7
data Typed { line: Coordinate, slot: Coordinate, cell: Cell }

// Cells are three columns apart, so that names stay separate and ties are common.
fn Typed.column(self) -> Int { 3 * @slot }

fn Typed.is_head(self) -> Bool { @cell is :head | :child }

fn Typed.letter(self) -> Char {
  match @cell {
    :head => '@'
    :child => '*'
    // Each place has its own one-letter name, which no other word of the output contains.
    :name => Char.of(u32(0x410 + 7 * @line + @slot)) else panic("that's a Cyrillic letter")
    :level => '-'
    :upright => '|'
    :falling => '\\'
    :corner => '+'
  }
}

// Leaves one cell in each place, and makes sure of a head in the middle.
fn scatter(wanted: [Typed]) -> List<Typed> {
  cells = [Typed { line: 4, slot: 4, cell: :head }] + wanted
  cells.group_by(cell => (cell.line, cell.slot)).map((_, same_place) => same_place[0])
}

fn type_out(cells: [Typed]) -> Text {
  var text = ""
  for line in 1..=7 {
    for column in 1..=21 {
      here = cells.first_where(cell => cell.line == line and cell.column() == column)
      text.push_char(if here is some(cell) { cell.letter() } else { ' ' })
    }

    text.push('\n')
  }

  text
}

fn model_distance(a: Typed, b: Typed) -> Int {
  (a.column() - b.column()).pow(2) + (2 * (a.line - b.line)).pow(2)
}

fn model_name(head: Typed, cells: [Typed]) -> Text {
  rivals = cells.filter(cell => cell.is_head() and cell != head)
  names = cells.filter(name => {
    distance = model_distance(name, head)
    name.cell is :name
      and distance <= 25
      and rivals.all(rival => model_distance(name, rival) > distance)
  })

  if names.size == 1 { "{names[0].letter()}" } else { "[unidentified]" }
}

test "the plan, the key and the caption name each head in the print as the model does" (
  wanted: List<Typed>,
  crop: [Coordinate; 4],
  is_mirrored: Bool,
) {
  cells = scatter(wanted.filter(cell => cell.is_head() or cell.cell is :name))
  (left, right) = (3 * min(crop[0], 4), 3 * max(crop[1], 4))
  (top, bottom) = (min(crop[2], 4), max(crop[3], 4))
  view = View {
    columns: Span { first: left, last: right },
    lines: Span { first: top, last: bottom },
    is_mirrored,
  }

  printed = make(type_out(cells), view).text

  shown = cells.filter(
    cell => cell.is_head() and left <= cell.column() <= right and top <= cell.line <= bottom
  )
  as_seen = shown.sorted_by(head => (head.line, if is_mirrored { -head.slot } else { head.slot }))
  entries = entries_in_key(printed)
  by_number = Map.of(entries, entry => (entry.number, entry.name))
  expect entries.size == shown.size and by_number.size == shown.size
  expect numbers_in_plan(printed).filter_map(number => by_number.get(number))
    == as_seen.map(head => model_name(head, cells))
  expect names_in_caption(printed) == entries.map(entry => entry.name)
}

test "just the names that the model gives to nobody are queried, whatever the print shows" (
  wanted: List<Typed>,
  is_cropped: Bool,
  is_mirrored: Bool,
) {
  cells = scatter(wanted.filter(cell => cell.is_head() or cell.cell is :name))
  view = View { ..if is_cropped { columns(12, 12) } else { View {} }, is_mirrored }
  queries = make(type_out(cells), view).queries
  given = cells.filter(cell => cell.is_head()).map(head => model_name(head, cells))
  names = cells.filter(cell => cell.cell is :name).map(cell => "{cell.letter()}")
  for name in names {
    expect queries.count(query => query.contains(name)) == if given.has(name) { 0 } else { 1 }
  }

  // The only other query is for a head that may be on a lap, which laps.tests checks.
  others = queries.filter(query => not names.any(name => query.contains(name)))
  expect others.all(query => query.contains("is right below another"))
}

test "in any tangle of leaders, each head is listed, and each name is printed once or queried" (
  wanted: List<Typed>,
) {
  cells = scatter(wanted)
  made = make(type_out(cells), View {})
  names = names_in_caption(made.text)
  expect names.size == cells.count(cell => cell.is_head())
  for cell in cells.filter(cell => cell.cell is :name) {
    name = "{cell.letter()}"
    is_queried = made.queries.any(query => query.contains(name))
    expect names.count(listed => listed == name) == if is_queried { 0 } else { 1 }
  }
}

test "a damaged sketch is captioned or refused, and never crashes" (position: u16, new_char: Char) {
  var chars = "{family}\n      |\n Ba --+ /\n       @".char_list()
  chars[Int(position) % chars.size] = new_char
  _ = make(chars.map(c => "{c}").join(""), View {}) catch _ { return }
}
