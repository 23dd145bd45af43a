// What a typed sketch holds, and what can be wrong with it. Each of its lines is a row line, a note
// or a line of the drawing, and each kind has its own module to read it.
import unicode
import ./drawing { count_heads }
import ./geometry { Point }
import ./notes
import ./row_lines

// `is_held` marks a child on a lap or in someone's arms.
pub data Head { at: Point, is_held: Bool = false }

// A name as it's typed. It covers `width` columns from `at`.
pub data Label { text: Text, at: Point, width: Width }

pub type Width = Int where it >= 1

pub type Shape = level | upright | rising | falling | corner

// One character of a leader line.
pub data Stroke { at: Point, shape: Shape }

// A line that states a row, as in "= seated: Sy; 2/21".
pub data RowLine { line: Int, tag: Text?, entries: List<Entry> }

// One person on a row line. The text is taken for a name unless it's a place.
pub data Entry { text: Text, place: Point? }

// Each list is in reading order.
pub data Sketch {
  heads: List<Head> = [],
  labels: List<Label> = [],
  strokes: List<Stroke> = [],
  row_lines: List<RowLine> = [],
}

pub type Mistake =
  | no_heads
  | tab(Point)
  | stray(Point, Char)
  | not_a_name(Point, Text)
  | dotted(Point, Text)
  | head_in_note(Point)
  | head_in_row_line(line: Int, Text)
  | bad_tag(line: Int, Text)
  | empty_row(line: Int)

pub fn Mistake.message(self) -> Text {
  match self {
    :no_heads => "the sketch has no heads. Mark each one with @"
    :tab(at) => "{at.describe()}: a tab has no fixed width. Use spaces"
    :stray(at, c) => "{at.describe()}: {describe_char(c)} has no meaning in a sketch"
    :not_a_name(at, text) => "{at.describe()}: \"{text}\" isn't a name. Write ? if it's unknown"
    :dotted(at, text) => "{at.describe()}: \"{text}\" has a run of dots. Draw a leader with -"
    :head_in_note(at) =>
      "{at.describe()}: this note holds a head. Remove the #, or start the line with \"# \""
    :head_in_row_line(line, text) =>
      "line {line}: \"{text}\" holds a head, but a row line is no part of the drawing"
    :bad_tag(line, text) =>
      "line {line}: \"{text}\" isn't a tag. Spell it like a name, with a letter or a digit"
    :empty_row(line) => "line {line}: this row has nobody in it"
  }
}

fn describe_char(c: Char) -> Text {
  if unicode.is_printable(c) { "\"{c}\"" } else { "U+{Int(c).hex(4).upper_ascii()}" }
}

// A label of question marks says that the name isn't known.
pub fn Label.is_unknown(self) -> Bool {
  // So a name with a letter or a digit in it is never lost as unknown.
  claim result == every byte in @text.bytes { "? -".has(byte) }

  @text.bytes.all(byte => byte is '?' | ' ' | '-')
}

pub fn read(text: Str) -> Sketch {
  // No head is dropped, except on a line that begins with "# " and can't be shown as two.
  claim if succeeds {
    result.heads.size == text.replace("\u{200e}", "").lines().sum(line => heads_on(line))
  }

  // A name that's pasted from a caption may bring a left-to-right mark with it.
  plain = text.replace("\u{200e}", "")
  lines = plain.lines()
  var sketch = Sketch {}
  for index, line in lines {
    // Every head on the lines so far has been read.
    invariant sketch.heads.size == lines[..index].sum(done => heads_on(done))

    if notes.is_note(line) {
      notes.check(index + 1, line)
      continue
    }

    chars = line.char_list()
    if chars.first() == '=' {
      sketch.row_lines.push(row_lines.read(index + 1, chars[1..]))
    } else {
      drawing.read_line(edit sketch, index + 1, chars)
    }
  }

  if sketch.heads.is_empty() { fail Mistake.no_heads }
  sketch
}

pub spec fn heads_on(line: Str) -> Int {
  if line.starts_with("# ") and is_one_line(line.char_list()) {
    0
  } else {
    count_heads(line.char_list())
  }
}

spec fn is_one_line(chars: [Char]) -> Bool {
  every c in chars { Int(c) is not 0x0b | 0x0c | 0x0d | 0x85 | 0x2028 | 0x2029 }
}
