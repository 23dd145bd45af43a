// Reads a typed sketch into its heads, its names, the strokes of its leaders and its row lines.
import unicode
import ./geometry { Point }

// `is_held` marks a child on a lap or in someone's arms.
pub data Head { at: Point, is_held: Bool = false }

// A name as it's typed. It covers `width` columns from `at`.
pub data Label { text: Text, at: Point, width: Width }

type Width = Int where it >= 1

pub type Shape = level | upright | rising | falling | corner

// One character of a leader line.
pub data Stroke { at: Point, shape: Shape }

// A line that states a row, as in "= seated: Sy; 2/21".
pub data RowLine { line: Int, tag: Text?, entries: List<Entry> }

// One person on a row line. The text is taken for a name unless it's a place.
pub data Entry { text: Text, place: Point? }

// Each list is in reading order.
pub data Sketch {
  heads: List<Head> = [],
  labels: List<Label> = [],
  strokes: List<Stroke> = [],
  row_lines: List<RowLine> = [],
}

pub type Mistake =
  | no_heads
  | tab(Point)
  | stray(Point, Char)
  | not_a_name(Point, Text)
  | dotted(Point, Text)
  | head_in_note(Point)
  | head_in_row_line(line: Int, Text)
  | bad_tag(line: Int, Text)
  | empty_row(line: Int)

pub fn Mistake.message(self) -> Text {
  match self {
    :no_heads => "the sketch has no heads. Mark each one with @"
    :tab(at) => "{at.describe()}: a tab has no fixed width. Use spaces"
    :stray(at, c) => "{at.describe()}: {describe_char(c)} has no meaning in a sketch"
    :not_a_name(at, text) => "{at.describe()}: \"{text}\" isn't a name. Write ? if it's unknown"
    :dotted(at, text) => "{at.describe()}: \"{text}\" has a run of dots. Draw a leader with -"
    :head_in_note(at) =>
      "{at.describe()}: this note holds a head. Remove the #, or start the line with \"# \""
    :head_in_row_line(line, text) =>
      "line {line}: \"{text}\" holds a head, but a row line is no part of the drawing"
    :bad_tag(line, text) =>
      "line {line}: \"{text}\" isn't a tag. Spell it like a name, with a letter or a digit"
    :empty_row(line) => "line {line}: this row has nobody in it"
  }
}

fn describe_char(c: Char) -> Text {
  if unicode.is_printable(c) { "\"{c}\"" } else { "U+{Int(c).hex(4).upper_ascii()}" }
}

// A label of question marks says that the name isn't known.
pub fn Label.is_unknown(self) -> Bool {
  // So a name with a letter or a digit in it is never lost as unknown.
  claim result == every byte in @text.bytes { "? -".has(byte) }

  @text.bytes.all(byte => byte is '?' | ' ' | '-')
}

pub fn read(text: Str) -> Sketch {
  // No head is dropped, except on a line that begins with "# " and can't be shown as two.
  claim if succeeds {
    result.heads.size == text.replace("\u{200e}", "").lines().sum(line => heads_on(line))
  }

  // A name that's pasted from a caption may bring a left-to-right mark with it.
  plain = text.replace("\u{200e}", "")
  lines = plain.lines()
  var sketch = Sketch {}
  for index, line in lines {
    // Every head on the lines so far has been read.
    invariant sketch.heads.size == lines[..index].sum(done => heads_on(done))

    chars = line.char_list()
    unindented = line.trim_start()
    if line.starts_with("=") {
      sketch.row_lines.push(read_row_line(index + 1, line))
    } else if not unindented.starts_with("#") {
      sketch.add_line(index + 1, chars)
    } else if chars.find_where(c => is_line_break(c)) is some(position) {
      // An editor may show what follows as a line of the drawing.
      before = chars[..position].sum(c => if c == '\t' { 1 } else { unicode.char_width(c) })
      fail Mistake.stray(Point { line: index + 1, column: before + 1 }, chars[position])
    } else if not line.starts_with("# ") and has_head(chars) {
      // This may be a row that begins with its number, as in "#3 @".
      fail Mistake.head_in_note(Point { line: index + 1, column: line.size - unindented.size + 1 })
    }
  }

  if sketch.heads.is_empty() { fail Mistake.no_heads }
  sketch
}

spec fn heads_on(line: Str) -> Int {
  if line.starts_with("# ") and is_one_line(line.char_list()) {
    0
  } else {
    count_heads(line.char_list())
  }
}

spec fn is_one_line(chars: [Char]) -> Bool {
  every c in chars { Int(c) is not 0x0b | 0x0c | 0x0d | 0x85 | 0x2028 | 0x2029 }
}

spec fn count_heads(chars: [Char]) -> Int { chars.count(c => c is '@' | '*') }

fn Sketch.add_line(edit self, line: Int, chars: [Char]) {
  claim if succeeds { @heads.size == old @heads.size + count_heads(chars) }

  var index = 0, column = 1
  while index < chars.size {
    at = Point { line, column }
    first = chars[index]
    size = if is_name_char(first) { name_size(chars[index..]) } else { 1 }
    token = chars[index..index + size]
    width = token.sum(c => unicode.char_width(c))

    match first {
      '@' => @heads.push(Head { at })
      '*' => @heads.push(Head { at, is_held: true })
      '-' => @strokes.push(Stroke { at, shape: :level })
      '|' => @strokes.push(Stroke { at, shape: :upright })
      '/' => @strokes.push(Stroke { at, shape: :rising })
      '\\' => @strokes.push(Stroke { at, shape: :falling })
      '+' => @strokes.push(Stroke { at, shape: :corner })
      '\t' => fail Mistake.tab(at)
      else => if is_name_char(first) {
        @labels.push(read_label(token, at, width))
      } else if not is_blank(first) {
        fail Mistake.stray(at, first)
      }
    }

    index += size
    column += width
  }
}

fn read_row_line(line: Int, typed: Str) -> RowLine {
  claim if succeeds { count_heads(typed.char_list()) == 0 }

  chars = typed.char_list()
  body = with_plain_spaces(chars[1..])
  (before, after) = body.cut(':')
  list = after else before
  entries = list.split(';').map(part => part.trim_chars(" ")).filter(text => not text.is_empty())
  tag = if after is none { none } else { read_tag(line, before.trim_chars(" ")) }
  if has_head(chars) {
    culprit = entries.first_where(text => has_head(text.char_list())) else panic("a tag has none")
    fail Mistake.head_in_row_line(line, culprit)
  }

  if entries.is_empty() { fail Mistake.empty_row(line) }
  RowLine { line, tag, entries: entries.map(text => Entry { text, place: read_place(text) }) }
}

// A tag is whatever the drawing would read as one whole name that's known.
fn read_tag(line: Int, text: Str) -> Text {
  var drawn = Sketch {}
  drawn.add_line(line, text.char_list()) catch _ { fail Mistake.bad_tag(line, text) }
  if drawn.labels is [label] and label.text == text and not label.is_unknown() { return text }
  fail Mistake.bad_tag(line, text)
}

fn has_head(chars: [Char]) -> Bool { chars.any(c => c is '@' | '*') }

// A line's own LF or CR LF is already gone.
fn is_line_break(c: Char) -> Bool {
  c is '\u{b}' | '\u{c}' | '\r' | '\u{85}' | '\u{2028}' | '\u{2029}'
}

fn read_place(text: Str) -> Point? {
  (line, some(column)) = text.cut('/') else return none
  Point { line: try Int.of(try line.to_u64()), column: try Int.of(try column.to_u64()) }
}

fn with_plain_spaces(chars: [Char]) -> Text {
  var text = ""
  for c in chars {
    text.push_char(if is_blank(c) { ' ' } else { c })
  }

  text
}

fn read_label(chars: [Char], at: Point, width: Int) -> Label {
  text = with_plain_spaces(chars)
  label = Label { text, at, width: Width.of(width) else fail Mistake.not_a_name(at, text) }
  if not label.is_unknown() and not chars.any(c => unicode.is_letter(c) or unicode.is_digit(c)) {
    fail Mistake.not_a_name(at, label.text)
  }

  if label.text.contains("..") or label.text.contains(". .") { fail Mistake.dotted(at, label.text) }
  label
}

// A name goes on across a single space or hyphen, as in "Marie-Ange Diarra".
fn name_size(chars: [Char]) -> Int {
  claim 0 <= result <= chars.size and count_heads(chars[..result]) == 0

  var size = 0
  for index, c in chars {
    if is_name_char(c) {
      size = index + 1
    } else if index > size or not (is_blank(c) or c == '-') {
      break
    }
  }

  size
}

// A semicolon is left out, so that a caption can always use it to separate names.
fn is_name_char(c: Char) -> Bool {
  claim if c is '@' | '*' { not result }

  unicode.is_letter(c)
    or unicode.is_digit(c)
    or unicode.category(c) is :nonspacing_mark | :spacing_mark
    or c is '.' | ',' | '?' | '&' | '(' | ')' | '[' | ']'
    or c is '\'' | '"' | '‘' | '’' | '“' | '”' | '«' | '»'
    or c is '\u{200c}' | '\u{200d}'  // Some scripts are spelled with these joiners.
}

// French keyboards and word processors put in no-break spaces, which look like any other.
fn is_blank(c: Char) -> Bool { unicode.category(c) is :space_separator }
