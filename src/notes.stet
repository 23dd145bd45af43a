// A note is ignored, so this refuses any that may be hiding a part of the drawing.
import unicode
import ./drawing { has_head }
import ./geometry { Point }
import ./sketch { Mistake, heads_on }

pub fn is_note(typed: Str) -> Bool { typed.trim_start().starts_with("#") }

pub fn check(line: Int, note: Str) {
  claim if succeeds { heads_on(note) == 0 }

  chars = note.char_list()
  refuse_line_break(line, chars)
  if not may_hold_heads(note) and has_head(chars) {
    indent = note.cut('#').0
    fail Mistake.head_in_note(place_after(line, indent.char_list()))
  }
}

// An editor may show what follows a line break as a line of the drawing.
fn refuse_line_break(line: Int, chars: [Char]) {
  position = chars.find_where(c => is_line_break(c)) else return
  fail Mistake.stray(place_after(line, chars[..position]), chars[position])
}

// A line's own LF or CR LF is already gone.
fn is_line_break(c: Char) -> Bool {
  c is '\u{b}' | '\u{c}' | '\r' | '\u{85}' | '\u{2028}' | '\u{2029}'
}

// Any other note with a head may be a row that begins with its number, as in "#3 @".
fn may_hold_heads(note: Str) -> Bool { note.starts_with("# ") }

// Columns go by width on screen, as in the drawing. A note may have a tab, which counts as one.
fn place_after(line: Int, before: [Char]) -> Point {
  Point { line, column: 1 + before.sum(c => if c == '\t' { 1 } else { unicode.char_width(c) }) }
}
