// Helpers for the tests of the drawing, of notes and of row lines.

pub fn at(line: Int, column: Int) -> Point { Point { line, column } }

pub fn refusal(text: Str) -> Text {
  _ = read(text) catch mistake { return mistake.message() }
  "accepted"
}

pub table Piece | text: Str {
  head          | "@"
  child         | "*"
  space         | " "
  word          | "Sy"
  dash          | "-"
  unknown       | "?"
  newline       | "\n"
}

pub fn marks_in(text: Str) -> List<Head> {
  var marks = List<Head>()
  for line, typed in text.lines() {
    if typed.starts_with("# ") { continue }
    for column, byte in typed.bytes {
      if byte is '@' | '*' {
        marks.push(Head { at: at(line + 1, column + 1), is_held: byte == '*' })
      }
    }
  }

  marks
}
