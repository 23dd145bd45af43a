// Words the caption.
import ./lineup { Figure }

const placeholder = "[unidentified]"

// Returns a sentence for each row, one to a line.
pub fn write(figures: [Figure]) -> Text {
  rows = figures.chunks_by(figure => figure.row)
  var caption = ""
  for index, row in rows {
    title = row_title(index, rows.size)
    caption.add(sentence(title, if row.size > 1 { "left to right" } else { none }, row))
  }

  caption
}

// A single row needs no title.
fn row_title(index: Int, row_count: Int) -> Text? {
  if row_count == 1 { return none }
  if index == 0 { return "back row" }
  if index == row_count - 1 { return "front row" }
  if row_count == 3 { "middle row" } else { "{ordinal(index + 1)} row from the back" }
}

fn ordinal(number: Int) -> Text {
  if 11 <= number % 100 <= 13 { return "{number}th" }
  match number % 10 {
    1 => "{number}st"
    2 => "{number}nd"
    3 => "{number}rd"
    else => "{number}th"
  }
}

fn sentence(place: Text?, order: Str?, figures: [Figure]) -> Text {
  var parts = List<Text>()
  if place is some(text) { parts.push(text) }
  if order is some(text) { parts.push(text) }
  opening = if parts.is_empty() { "pictured" } else { parts.join(", ") }

  // A comma inside a name would read as one more person, and shift the names after it.
  names = figures.map(figure => name_of(figure))
  list = names.join(if names.any(name => name.has(',')) { "; " } else { ", " })
  "{opening[..1].upper_ascii()}{opening[1..]}: {list.trim_suffix(".")}.\n"
}

// Two names in Arabic or N'Ko script would swap sides on screen, unless a left-to-right mark comes
// between them.
fn name_of(figure: Figure) -> Text {
  name = figure.person.name() else return placeholder
  if name.char_list().any(c => is_right_to_left(c)) { "{name}\u{200e}" } else { name }
}

// These are the blocks that Unicode sets aside for right-to-left scripts.
fn is_right_to_left(c: Char) -> Bool {
  Int(c) is 0x590..=0x8ff | 0xfb1d..=0xfdff | 0xfe70..=0xfeff | 0x10800..=0x10fff
    | 0x1e800..=0x1efff
}
