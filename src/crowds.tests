// Helpers that draw a crowd of any shape and a print of it, and read its groups back from the key.
// Only `print_crowd` calls the code that they check.
import random
import ./canvas { Canvas, one_letter_name }
import ./geometry { Point }
import ./output
import ./report
import ./view { Span, View }

pub data Sitter { at: Point, is_held: Bool, name: Text? }

// The people who have one place in the key, in the key's order.
pub data Group { place: Text, members: List<Sitter> }

// In files, many heads are right below others. Out of them, heads are at every angle to each other.
pub table Layout | column_step: Int {
  in_files       | 4
  anywhere       | 1
}

const max_lines = 12
const max_columns = 32

// Some shapes are rare, such as a tie between two sitters in a mirrored print. So a test that calls
// this runs several times for each seed, with a different crowd each time.
pub fn each_rng(seed: u64) -> random.Rng { random.new(seed *% 8 +% u64(each(0..8))) }

// Heads are close enough for ties to be common, and some names are missing or shared. The sitters
// are in reading order.
pub fn draw_crowd(edit rng: random.Rng, layout: Layout) -> List<Sitter> {
  var crowd = List<Sitter>()
  (height, steps) = (rng.between(1, max_lines), rng.between(1, max_columns / layout.column_step))
  for number in 1..=rng.between(1, 24) {
    at = Point { line: rng.between(1, height), column: layout.column_step * rng.between(1, steps) }

    // A name is typed just after its head, and has to be nearer to that than to the next.
    if crowd.any(other => other.at.line == at.line and (other.at.column - at.column).abs() < 3) {
      continue
    }

    name: Text? = match rng.below(6) {
      0 => none
      1 => one_letter_name(0)
      else => one_letter_name(number)
    }

    crowd.push(Sitter { at, is_held: rng.chance(0.25), name })
  }

  crowd.sorted_by(sitter => (sitter.at.line, sitter.at.column))
}

pub fn type_crowd(crowd: [Sitter]) -> Text {
  var canvas = Canvas {}
  for sitter in crowd {
    canvas.write(sitter.at, "{if sitter.is_held { "*" } else { "@" }}{sitter.name else ""}")
  }

  "{canvas.typed()}\n"
}

pub fn print_crowd(crowd: [Sitter], view: View) -> Text {
  report.make(type_crowd(crowd), view).text
}

// The crop always keeps someone.
pub fn draw_view(edit rng: random.Rng, crowd: [Sitter]) -> View {
  is_mirrored = rng.chance(0.5)
  if rng.chance(0.3) { return View { is_mirrored } }
  kept = crowd[rng.below(crowd.size)].at
  View {
    columns: Span {
      first: rng.between(1, kept.column),
      last: rng.between(kept.column, max_columns),
    },
    lines: Span { first: rng.between(1, kept.line), last: rng.between(kept.line, max_lines) },
    is_mirrored,
  }
}

pub fn Sitter.is_in(self, view: View) -> Bool {
  view.columns.first <= @at.column <= (view.columns.last else @at.column)
    and view.lines.first <= @at.line <= (view.lines.last else @at.line)
}

// A column that's lower is farther to the viewer's left.
pub fn Sitter.seen_column(self, view: View) -> Int {
  if view.is_mirrored { -@at.column } else { @at.column }
}

pub fn Sitter.printed_name(self) -> Text { @name else "[unidentified]" }

// The plan says which head each number is, even if its name is missing or shared.
pub fn read_groups(printed: Str, crowd: [Sitter], view: View) -> List<Group> {
  as_seen = crowd
    .filter(sitter => sitter.is_in(view))
    .sorted_by(sitter => (sitter.at.line, sitter.seen_column(view)))
  numbers = output.numbers_in_plan(printed)
  output.entries_in_key(printed).chunks_by(entry => entry.place).map(entries => Group {
    place: entries[0].place,
    members: entries.map(
      entry => as_seen[numbers.find(entry.number) else panic("the plan has each number")]
    ),
  })
}

pub fn groups_in(crowd: [Sitter], view: View) -> List<Group> {
  read_groups(print_crowd(crowd, view), crowd, view)
}

// Any other group is described by someone near.
pub fn Group.is_row(self) -> Bool {
  not ["in front", "behind", "to the"].any(side => @place.starts_with(side))
}

pub fn model_ordinal(number: Int) -> Text {
  require number <= 30

  match number {
    1 | 21 => "{number}st"
    2 | 22 => "{number}nd"
    3 | 23 => "{number}rd"
    else => "{number}th"
  }
}

// The titles of so many rows, from the back. An only row has an empty one.
pub fn model_titles(count: Int) -> List<Text> {
  match count {
    1 => [""]
    3 => ["back row", "middle row", "front row"]
    else => ["back row"]
      + List.filled_by(count - 2, i => "{model_ordinal(i + 2)} row from the back")
      + ["front row"]
  }
}
