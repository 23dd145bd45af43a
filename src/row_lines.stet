// Reads a row line into its tag and its entries. stated.stet works out who each entry is.
import ./drawing { count_heads, has_head, with_plain_spaces }
import ./geometry { Point }
import ./sketch { Entry, Mistake, RowLine, Sketch }

// `body` is all that follows the =. The tag and the entries each refuse a head of their own.
pub fn read(line: Int, body: [Char]) -> RowLine {
  claim if succeeds { count_heads(body) == 0 }

  colon = body.find(':') else return RowLine { line, tag: none, entries: read_entries(line, body) }
  tag = read_tag(line, body[..colon])
  RowLine { line, tag, entries: read_entries(line, body[colon + 1..]) }
}

// A tag is whatever the drawing would read as one whole name that's known.
fn read_tag(line: Int, chars: [Char]) -> Text {
  claim if succeeds { count_heads(chars) == 0 }

  text = trimmed(chars)
  var drawn = Sketch {}
  drawing.read_line(edit drawn, line, chars) catch _ { fail Mistake.bad_tag(line, text) }
  is_one_name = drawn.labels is [label] and label.text == text and not label.is_unknown()
  if is_one_name and drawn.heads.is_empty() { text } else { fail Mistake.bad_tag(line, text) }
}

fn read_entries(line: Int, list: [Char]) -> List<Entry> {
  claim if succeeds { count_heads(list) == 0 }

  var entries = List<Entry>()
  for part in list.split_where(c => c == ';') {
    text = trimmed(part)
    if has_head(part) { fail Mistake.head_in_row_line(line, text) }
    if not text.is_empty() { entries.push(Entry { place: read_place(text), text }) }
  }

  proof heads_are_in_parts(list)
  if entries.is_empty() { fail Mistake.empty_row(line) }
  entries
}

// Splitting at semicolons hides no head.
proof fn heads_are_in_parts(list: [Char]) {
  decreases list.size
  claim if every part in list.split_where(c => c == ';') { count_heads(part) == 0 } {
    count_heads(list) == 0
  }

  if list.find_where(c => c == ';') is some(end) { heads_are_in_parts(list[end + 1..]) }
}

fn read_place(text: Str) -> Point? {
  (line, some(column)) = text.cut('/') else return none
  Point { line: try Int.of(try line.to_u64()), column: try Int.of(try column.to_u64()) }
}

fn trimmed(chars: [Char]) -> Text { with_plain_spaces(chars).trim_chars(" ") }
