pub fn at(line: Int, column: Int) -> Point { Point { line, column } }

pub fn refusal(text: Str) -> Text {
  _ = read(text) catch mistake { return mistake.message() }
  "accepted"
}

test "comments, a byte-order mark and CR LF move nothing" {
  note = each("# Sitting 12 @ noon", " # Sitting 12", "#12")
  expect read("\u{feff}@\r\n{note}\r\n@\r\n").heads.map(head => head.at) == [at(1, 1), at(3, 1)]
  expect read("\u{feff}# Sitting 12 @ noon\n@").heads == [Head { at: at(2, 1) }]
}

test "a note may only hold a head after # and an ordinary space in column 1" {
  expect refusal("@\n # Sitting 12 @ noon").starts_with("line 2, column 2: this note holds a head")
  expect refusal(each("#*", "#\t@", "#\u{a0}@")).starts_with("line 1, column 1: this note holds")
}

pub table Piece | text: Str {
  head          | "@"
  child         | "*"
  space         | " "
  word          | "Sy"
  dash          | "-"
  unknown       | "?"
  newline       | "\n"
}

pub fn marks_in(text: Str) -> List<Head> {
  var marks = List<Head>()
  for line, typed in text.lines() {
    if typed.starts_with("# ") { continue }
    for column, byte in typed.bytes {
      if byte is '@' | '*' {
        marks.push(Head { at: at(line + 1, column + 1), is_held: byte == '*' })
      }
    }
  }

  marks
}

table Opening | text: Str {
  no_note     | ""
  spaced      | "# "
  bare        | "#"
  numbered    | "#3 "
  doubled     | "## "
  indented    | "  # "
  tabbed      | "\t# "
}

test "every mark is a head or is refused, unless its line begins with # and a space" (
  lines: List<(Opening, List<Piece>)>,
) {
  var text = "@"
  for (opening, pieces) in lines {
    text.add("\n{opening.text}{pieces.map(piece => piece.text).join("")}")
  }

  marks = marks_in(text)
  typed = text.lines()
  for mark in marks {
    hash = typed[mark.at.line - 1].find('#') else continue
    expect refusal(text)
      == "line {mark.at.line}, column {hash + 1}: this note holds a head. Remove the #, or start "
        + "the line with \"# \""
    return
  }

  expect read(text).heads == marks
}

table Break    | text: Str  | code: Str {
  vertical_tab | "\u{b}"    | "000B"
  form_feed    | "\u{c}"    | "000C"
  lone_cr      | "\r"       | "000D"
  next_line    | "\u{85}"   | "0085"
  line         | "\u{2028}" | "2028"
  paragraph    | "\u{2029}" | "2029"
}

test "a line break is refused in the same words, in a note of any kind or in the drawing" (
  opening: Opening,
  before: List<Piece>,
  line_break: Break,
  after: List<Piece>,
) {
  start = opening.text + on_one_line(before)
  expect refusal("@\r\n{start}{line_break.text}{on_one_line(after)}")
    == "line 2, column {start.size + 1}: U+{line_break.code} has no meaning in a sketch"
}

fn on_one_line(pieces: [Piece]) -> Text {
  pieces.filter(piece => piece is not :newline).map(piece => piece.text).join("")
}

test "a line break in a note is placed by width on screen, even before the # or a CR LF" {
  expect refusal("# 王e\u{301}\u{85}\n@").starts_with("line 1, column 6: U+0085")
  expect refusal("@\n \u{c}# note").starts_with("line 2, column 2: U+000C")
  expect refusal("# note\r\r\n@").starts_with("line 1, column 7: U+000D")
}

test "a row line counts as a line, but is no part of the drawing" {
  expect read("\u{feff}= on\u{a0}chairs :Marie-Ange\u{a0}Sy ;; \u{a0}2/01;\r\n@") == Sketch {
    heads: [Head { at: at(2, 1) }],
    row_lines: [
      RowLine {
        line: 1,
        tag: "on chairs",
        entries: [
          Entry { text: "Marie-Ange Sy", place: none },
          Entry { text: "2/01", place: at(2, 1) },
        ],
      },
    ],
  }
}

test "a row line begins in column 1, has someone in it, and holds no head" {
  expect refusal("@\n = Sy") == "line 2, column 2: \"=\" has no meaning in a sketch"
  expect refusal(each("@\n=", "@\n= ; ;", "@\n= seated:")) == "line 2: this row has nobody in it"
  entry = each("@", "* Ali", "Awa@")
  expect refusal("@\n= Sy; {entry} ; Ba")
    == "line 2: \"{entry}\" holds a head, but a row line is no part of the drawing"
}

test "a tag is spelled like a name, and has a letter or a digit" {
  good = each("2", "Demi-cercle (J. P.), à gauche", "? seated")
  expect read("@\n= {good}: 1/1").row_lines[0].tag == good
}

test "anything else before a colon is refused" {
  bad = each(
    "",
    "?",
    "...",
    "(&)",
    "a..b",
    "a  b",
    "a - b",
    "-a",
    "a; b",
    "a\t",
    "1/1",
    "a @",
    "#a",
  )
  expect refusal("@\n= {bad}: 1/1")
    == "line 2: \"{bad}\" isn't a tag. Spell it like a name, with a letter or a digit"
}
