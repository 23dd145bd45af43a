// Reads a line of the drawing into its heads, its names and the strokes of its leaders.
import unicode
import ./geometry { Point }
import ./sketch { Head, Label, Mistake, Sketch, Stroke, Width }

pub fn read_line(edit drawn: Sketch, line: Int, chars: [Char]) {
  claim if succeeds {
    drawn.heads.size == old drawn.heads.size + count_heads(chars)
  }

  var index = 0, column = 1
  while index < chars.size {
    at = Point { line, column }
    first = chars[index]
    size = if is_name_char(first) { name_size(chars[index..]) } else { 1 }
    token = chars[index..index + size]
    width = token.sum(c => unicode.char_width(c))

    match first {
      '@' => drawn.heads.push(Head { at })
      '*' => drawn.heads.push(Head { at, is_held: true })
      '-' => drawn.strokes.push(Stroke { at, shape: :level })
      '|' => drawn.strokes.push(Stroke { at, shape: :upright })
      '/' => drawn.strokes.push(Stroke { at, shape: :rising })
      '\\' => drawn.strokes.push(Stroke { at, shape: :falling })
      '+' => drawn.strokes.push(Stroke { at, shape: :corner })
      '\t' => fail Mistake.tab(at)
      else => if is_name_char(first) {
        drawn.labels.push(read_label(token, at, width))
      } else if not is_blank(first) {
        fail Mistake.stray(at, first)
      }
    }

    index += size
    column += width
  }
}

pub spec fn count_heads(chars: [Char]) -> Int { chars.count(c => c is '@' | '*') }

pub fn has_head(chars: [Char]) -> Bool { chars.any(c => c is '@' | '*') }

fn read_label(chars: [Char], at: Point, width: Int) -> Label {
  text = with_plain_spaces(chars)
  label = Label { text, at, width: Width.of(width) else fail Mistake.not_a_name(at, text) }
  if not label.is_unknown() and not chars.any(c => unicode.is_letter(c) or unicode.is_digit(c)) {
    fail Mistake.not_a_name(at, label.text)
  }

  if label.text.contains("..") or label.text.contains(". .") { fail Mistake.dotted(at, label.text) }
  label
}

// A name goes on across a single space or hyphen, as in "Marie-Ange Diarra".
fn name_size(chars: [Char]) -> Int {
  claim 0 <= result <= chars.size and count_heads(chars[..result]) == 0

  var size = 0
  for index, c in chars {
    if is_name_char(c) {
      size = index + 1
    } else if index > size or not (is_blank(c) or c == '-') {
      break
    }
  }

  size
}

// A semicolon is left out, so that a caption can always use it to separate names.
fn is_name_char(c: Char) -> Bool {
  claim if c is '@' | '*' { not result }

  unicode.is_letter(c)
    or unicode.is_digit(c)
    or unicode.category(c) is :nonspacing_mark | :spacing_mark
    or c is '.' | ',' | '?' | '&' | '(' | ')' | '[' | ']'
    or c is '\'' | '"' | '‘' | '’' | '“' | '”' | '«' | '»'
    or c is '\u{200c}' | '\u{200d}'  // Some scripts are spelled with these joiners.
}

pub fn with_plain_spaces(chars: [Char]) -> Text {
  var text = ""
  for c in chars {
    text.push_char(if is_blank(c) { ' ' } else { c })
  }

  text
}

// French keyboards and word processors put in no-break spaces, which look like any other.
fn is_blank(c: Char) -> Bool { unicode.category(c) is :space_separator }
