pub fn at(line: Int, column: Int) -> Point { Point { line, column } }

pub fn refusal(text: Str) -> Text {
  _ = read(text) catch mistake { return mistake.message() }
  "accepted"
}

pub table Piece | text: Str {
  head          | "@"
  child         | "*"
  space         | " "
  word          | "Sy"
  dash          | "-"
  unknown       | "?"
  newline       | "\n"
}

pub fn marks_in(text: Str) -> List<Head> {
  var marks = List<Head>()
  for line, typed in text.lines() {
    if typed.starts_with("# ") { continue }
    for column, byte in typed.bytes {
      if byte is '@' | '*' {
        marks.push(Head { at: at(line + 1, column + 1), is_held: byte == '*' })
      }
    }
  }

  marks
}

test "a row line counts as a line, but is no part of the drawing" {
  expect read("\u{feff}= on\u{a0}chairs :Marie-Ange\u{a0}Sy ;; \u{a0}2/01;\r\n@") == Sketch {
    heads: [Head { at: at(2, 1) }],
    row_lines: [
      RowLine {
        line: 1,
        tag: "on chairs",
        entries: [
          Entry { text: "Marie-Ange Sy", place: none },
          Entry { text: "2/01", place: at(2, 1) },
        ],
      },
    ],
  }
}

test "a row line begins in column 1, has someone in it, and holds no head" {
  expect refusal("@\n = Sy") == "line 2, column 2: \"=\" has no meaning in a sketch"
  expect refusal(each("@\n=", "@\n= ; ;", "@\n= seated:")) == "line 2: this row has nobody in it"
  entry = each("@", "* Ali", "Awa@")
  expect refusal("@\n= Sy; {entry} ; Ba")
    == "line 2: \"{entry}\" holds a head, but a row line is no part of the drawing"
}

test "a tag is spelled like a name, and has a letter or a digit" {
  good = each("2", "Demi-cercle (J. P.), à gauche", "? seated")
  expect read("@\n= {good}: 1/1").row_lines[0].tag == good
}

test "anything else before a colon is refused" {
  bad = each(
    "",
    "?",
    "...",
    "(&)",
    "a..b",
    "a  b",
    "a - b",
    "-a",
    "a; b",
    "a\t",
    "1/1",
    "a @",
    "#a",
  )
  expect refusal("@\n= {bad}: 1/1")
    == "line 2: \"{bad}\" isn't a tag. Spell it like a name, with a letter or a digit"
}
