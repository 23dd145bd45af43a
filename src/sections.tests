// These tests draw a crowd of any shape, and check what's printed against where each head is seen.
// They take the rows as printed, since rows.tests checks how those are found.
import random
import ./canvas { Canvas, one_letter_name }
import ./output
import ./report
import ./view { Span, View }

// `name` is as it should be printed.
data Sitter { at: Point, is_held: Bool, name: Text }

// The people who have one place in the key, in the key's order.
data Group { place: Text, members: List<Sitter> }

const nameless = "[unidentified]"

// Heads are close enough for ties to be common, and some names are missing or shared.
fn draw_crowd(edit rng: random.Rng) -> List<Sitter> {
  var crowd = List<Sitter>()
  (height, width) = (rng.between(2, 12), rng.between(4, 30))
  for number in 1..=rng.between(2, 24) {
    at = Point { line: rng.between(1, height), column: rng.between(1, width) }
    if crowd.any(other => other.at.line == at.line and (other.at.column - at.column).abs() < 3) {
      continue
    }

    name: Text = match rng.below(6) {
      0 => nameless
      1 => one_letter_name(0)
      else => one_letter_name(number)
    }

    crowd.push(Sitter { at, is_held: rng.chance(0.3), name })
  }

  crowd
}

// The crop always keeps the first person.
fn draw_view(edit rng: random.Rng, crowd: [Sitter], is_mirrored: Bool) -> View {
  if rng.chance(0.3) { return View { is_mirrored } }
  kept = crowd[0].at
  View {
    columns: Span { first: rng.between(1, kept.column), last: rng.between(kept.column, 30) },
    lines: Span { first: rng.between(1, kept.line), last: rng.between(kept.line, 12) },
    is_mirrored,
  }
}

fn print_crowd(crowd: [Sitter], view: View) -> Text {
  var canvas = Canvas {}
  for sitter in crowd {
    canvas.write(sitter.at, if sitter.is_held { "*" } else { "@" })
    if sitter.name != nameless { canvas.write(sitter.at.moved(0, 1), sitter.name) }
  }

  report.make(canvas.typed(), view).text
}

fn Sitter.is_in(self, view: View) -> Bool {
  view.columns.first <= @at.column <= (view.columns.last else @at.column)
    and view.lines.first <= @at.line <= (view.lines.last else @at.line)
}

fn Sitter.seen_column(self, view: View) -> Int {
  if view.is_mirrored { 100 - @at.column } else { @at.column }
}

// The plan says which head each number is, even if its name is missing or shared.
fn read_groups(crowd: [Sitter], view: View) -> List<Group> {
  printed = print_crowd(crowd, view)
  as_seen = crowd
    .filter(sitter => sitter.is_in(view))
    .sorted_by(sitter => (sitter.at.line, sitter.seen_column(view)))
  numbers = output.numbers_in_plan(printed)
  output.entries_in_key(printed).chunks_by(entry => entry.place).map(entries => Group {
    place: entries[0].place,
    members: entries.map(
      entry => as_seen[numbers.find(entry.number) else panic("the plan has each number")]
    ),
  })
}

fn Group.is_row(self) -> Bool {
  not (@place.starts_with("in front")
    or @place.starts_with("behind")
    or @place.starts_with("to the"))
}

fn model_ordinal(number: Int) -> Text {
  require number <= 20

  if number <= 3 { ["1st", "2nd", "3rd"][number - 1] } else { "{number}th" }
}

fn model_titles(count: Int) -> List<Text> {
  match count {
    1 => [""]
    3 => ["back row", "middle row", "front row"]
    else => ["back row"]
      + List.filled_by(count - 2, i => "{model_ordinal(i + 2)} row from the back")
      + ["front row"]
  }
}

test "each sentence runs from the viewer's left, and the titled rows come first" (
  seed: u64,
  is_mirrored: Bool,
) {
  var rng = random.new(seed)
  crowd = draw_crowd(edit rng)
  view = draw_view(edit rng, crowd, is_mirrored)
  groups = read_groups(crowd, view)
  sentences = output.sentences(print_crowd(crowd, view))
  expect sentences.size == groups.size
  for index, group in groups {
    from_left = group.members.sorted_by(sitter => (sitter.seen_column(view), sitter.at.line))
    expect group.members == from_left
    expect output.names_in(sentences[index]) == from_left.map(sitter => sitter.name)
    expect sentences[index].lower_ascii().starts_with(group.place)
  }

  row_count = groups.count(group => group.is_row())
  expect groups[..row_count].map(group => group.place) == model_titles(row_count)
}

fn model_side(down: Int, across: Int) -> Text {
  sideways = if across < 0 { "to the left of" } else { "to the right of" }
  if down == 0 { return sideways }
  if across.abs() <= 1 {
    return if down < 0 { "behind" } else { "in front of" }
  }

  if down < 0 { "behind and {sideways}" } else { "in front and {sideways}" }
}

// Of two who are equally near, it's the one behind, and then the one on the sketch's left.
fn model_place(sitter: Sitter, groups: [Group], view: View) -> Text {
  nearest = groups
    .filter(group => group.is_row())
    .flat_map(row => row.members)
    .sorted_by(
      other => (
        (other.at.column - sitter.at.column).pow(2) + (2 * (other.at.line - sitter.at.line)).pow(2),
        other.at.line,
        other.at.column,
      )
    )[0]

  words = model_side(
    sitter.at.line - nearest.at.line,
    sitter.seen_column(view) - nearest.seen_column(view),
  )
  row = groups.first_where(group => group.members.has(nearest)) else panic("they're in a row")
  rank = row.members.count(other => other.seen_column(view) <= nearest.seen_column(view))
  own_place = "{row.place}, {model_ordinal(rank)} from left".trim_prefix(", ")
  if nearest.name == nameless { return "{words} the unidentified person ({own_place})" }
  namesakes = groups.sum(group => group.members.count(other => other.name == nearest.name))
  if namesakes == 1 { "{words} {nearest.name}" } else { "{words} {nearest.name} ({own_place})" }
}

test "someone between rows is placed by the nearest person in a row, as the viewer sees them" (
  seed: u64,
  is_mirrored: Bool,
) {
  var rng = random.new(seed)
  crowd = draw_crowd(edit rng)
  view = draw_view(edit rng, crowd, is_mirrored)
  groups = read_groups(crowd, view)
  for group in groups.filter(group => not group.is_row()) {
    for sitter in group.members { expect group.place == model_place(sitter, groups, view) }
  }
}

fn rows_in(crowd: [Sitter], view: View) -> List<List<Sitter>> {
  read_groups(crowd, view).filter(group => group.is_row()).map(row => row.members)
}

test "a crop or a mirror doesn't regroup the rows, and a held child is in none" (
  seed: u64,
  is_mirrored: Bool,
) {
  var rng = random.new(seed)
  crowd = draw_crowd(edit rng)
  view = draw_view(edit rng, crowd, is_mirrored)
  whole = rows_in(crowd, View {})
  if crowd.all(sitter => sitter.is_held) { return }
  expect whole.all(row => row.all(sitter => not sitter.is_held))

  left =
    whole.map(row => row.filter(sitter => sitter.is_in(view))).filter(row => not row.is_empty())
  if left.is_empty() { return }  // Those who are shown are then grouped afresh.
  expect rows_in(crowd, view) == left.map(row => if is_mirrored { row.reversed() } else { row })
}

test "the plan has each head where the viewer sees it" (seed: u64, is_mirrored: Bool) {
  var rng = random.new(seed)
  crowd = draw_crowd(edit rng)
  view = draw_view(edit rng, crowd, is_mirrored)
  var drawn = List<Point>()
  for line, typed in output.lines_in_plan(print_crowd(crowd, view)) {
    for column in 1..typed.size {
      if typed[column - 1] == ' ' and typed[column] != ' ' { drawn.push(Point { line, column }) }
    }
  }

  seen = crowd
    .filter(sitter => sitter.is_in(view))
    .map(sitter => (sitter.at.line, sitter.seen_column(view)))
    .sorted()
  top = seen[0].0
  left = seen.map(((_, column)) => column).min() else panic("the crop keeps someone")
  expect drawn
    == seen.map(((line, column)) => Point { line: line - top, column: 2 + column - left })
}
