fn at(line: Int, column: Int) -> Point { Point { line, column } }

fn names(text: Str) -> List<Text> { read(text).labels.map(label => label.text) }

pub fn refusal(text: Str) -> Text {
  _ = read(text) catch mistake { return mistake.message() }
  "accepted"
}

test "heads and names are found where they're typed" {
  expect read(" @ Awa\n\n   *") == Sketch {
    heads: [Head { at: at(1, 2) }, Head { at: at(3, 4), is_held: true }],
    labels: [Label { text: "Awa", at: at(1, 4), width: 3 }],
  }
}

test "a name has single spaces and hyphens, and ends at two spaces or a head" {
  expect names("@ Marie-Ange N'Diaye  J.-P. Koné@Ɲɛlɛ (2) @ ?")
    == ["Marie-Ange N'Diaye", "J.-P. Koné", "Ɲɛlɛ (2)", "?"]
  expect names("@ Awa\u{a0}Sy") == ["Awa Sy"]
}

test "a hyphen that isn't between letters is part of a leader line" {
  expect names("Sy-@-Awa--Ba - Ly") == ["Sy", "Awa", "Ba", "Ly"]
  expect read("Jean-Paul-@").strokes == [Stroke { at: at(1, 10), shape: :level }]
}

test "question marks alone stand for an unknown name" {
  expect read("@ ?  ? ?  ?-?  Awa ?").labels.map(label => label.is_unknown())
    == [true, true, true, false]
}

test "columns are counted as they look, and not in bytes" {
  expect read(each("Keïta @", "Kei\u{308}ta @", "王小a @")).heads == [Head { at: at(1, 7) }]
}

test "comments, a byte-order mark and CR LF move nothing" {
  note = each("# Sitting 12 @ noon", " # Sitting 12", "#12")
  expect read("\u{feff}@\r\n{note}\r\n@\r\n").heads.map(head => head.at) == [at(1, 1), at(3, 1)]
  expect read("\u{feff}# Sitting 12 @ noon\n@").heads == [Head { at: at(2, 1) }]
}

test "a note may only hold a head after # and an ordinary space in column 1" {
  expect refusal("@\n # Sitting 12 @ noon").starts_with("line 2, column 2: this note holds a head")
  expect refusal(each("#*", "#\t@", "#\u{a0}@")).starts_with("line 1, column 1: this note holds")
}

test "what can't be read for sure is refused, with its place" {
  expect refusal(each("", "O Awa")) == "the sketch has no heads. Mark each one with @"
  expect refusal("@\tAwa") == "line 1, column 2: a tab has no fixed width. Use spaces"
  expect refusal("\n@ > Awa") == "line 2, column 3: \">\" has no meaning in a sketch"
  expect refusal("@ A\u{1b}") == "line 1, column 4: U+001B has no meaning in a sketch"
  expect refusal("@ \u{1160}").contains("isn't a name")  // This letter takes no space.
  expect refusal("@ ...") == "line 1, column 3: \"...\" isn't a name. Write ? if it's unknown"
  expect refusal(each("@ . .", "?...@")).contains("isn't a name")
}

table Piece | text: Str {
  head      | "@"
  child     | "*"
  space     | " "
  word      | "Sy"
  dash      | "-"
  unknown   | "?"
  newline   | "\n"
}

fn marks_in(text: Str) -> List<Head> {
  var marks = List<Head>()
  for line, typed in text.lines() {
    if typed.starts_with("# ") { continue }
    for column, byte in typed.bytes {
      if byte is '@' | '*' {
        marks.push(Head { at: at(line + 1, column + 1), is_held: byte == '*' })
      }
    }
  }

  marks
}

test "every mark is one head, whatever it touches" (pieces: List<Piece>) {
  text = "@" + pieces.map(piece => piece.text).join("")
  expect read(text).heads == marks_in(text)
}

table Opening | text: Str {
  no_note     | ""
  spaced      | "# "
  bare        | "#"
  numbered    | "#3 "
  doubled     | "## "
  indented    | "  # "
  tabbed      | "\t# "
}

test "every mark is a head or is refused, unless its line begins with # and a space" (
  lines: List<(Opening, List<Piece>)>,
) {
  var text = "@"
  for (opening, pieces) in lines {
    text.add("\n{opening.text}{pieces.map(piece => piece.text).join("")}")
  }

  marks = marks_in(text)
  typed = text.lines()
  for mark in marks {
    hash = typed[mark.at.line - 1].find('#') else continue
    expect refusal(text)
      == "line {mark.at.line}, column {hash + 1}: this note holds a head. Remove the #, or start "
        + "the line with \"# \""
    return
  }

  expect read(text).heads == marks
}

table Break    | text: Str  | code: Str {
  vertical_tab | "\u{b}"    | "000B"
  form_feed    | "\u{c}"    | "000C"
  lone_cr      | "\r"       | "000D"
  next_line    | "\u{85}"   | "0085"
  line         | "\u{2028}" | "2028"
  paragraph    | "\u{2029}" | "2029"
}

test "a line break is refused in the same words, in a note of any kind or in the drawing" (
  opening: Opening,
  before: List<Piece>,
  line_break: Break,
  after: List<Piece>,
) {
  start = opening.text + on_one_line(before)
  expect refusal("@\r\n{start}{line_break.text}{on_one_line(after)}")
    == "line 2, column {start.size + 1}: U+{line_break.code} has no meaning in a sketch"
}

fn on_one_line(pieces: [Piece]) -> Text {
  pieces.filter(piece => piece is not :newline).map(piece => piece.text).join("")
}

test "a line break in a note is placed by width on screen, even before the # or a CR LF" {
  expect refusal("# 王e\u{301}\u{85}\n@").starts_with("line 1, column 6: U+0085")
  expect refusal("@\n \u{c}# note").starts_with("line 2, column 2: U+000C")
  expect refusal("# note\r\r\n@").starts_with("line 1, column 7: U+000D")
}

const words: List<Text> = ["Sy", "Traoré", "N'Diaye", "Ouédraogo-Coulibaly", "J.", "2", "(aîné)"]
const dividers: List<Text> = ["  ", "@", " * ", "--", " - ", "|", "\n"]

type Choice = Int where 0 <= it <= 6

test "every name is read whole, however long it is and whatever ends it" (
  choices: List<(Choice, List<Choice>, Choice)>,
) {
  var text = "@", expected = List<Text>()
  for (first, others, divider) in choices {
    name = ([first] + others).map(choice => words[choice]).join(" ")
    expected.push(name)
    text.add(name + dividers[divider])
  }

  expect names(text) == expected
  expect read(text).labels.all(label => not label.is_unknown())
}

table Joint | text: Str {
  touching  | ""
  spaced    | " "
  no_break  | "\u{a0}"
  hyphen    | "-"
}

table Part | text: Str {
  dot      | "."
  initial  | "J."
  surname  | "Koné"
}

type Parts = List<(Part, Joint)> where it.size <= 4

test "a name is refused just if it has two dots that touch or are a space apart, anywhere in it" (
  before: Parts,
  after: Parts,
) {
  parts = before + [(Part.surname, Joint.touching)] + after
  var name = "", has_run = false
  for index, (part, joint) in parts {
    if index > 0 {
      name.add(joint.text)
      if part is :dot and joint is not :hyphen and parts[index - 1].0 is :dot | :initial {
        has_run = true
      }
    }

    name.add(part.text)
  }

  text = "@\n @{name}@"
  shown = name.replace("\u{a0}", " ")
  if has_run {
    expect refusal(text) == "line 2, column 3: \"{shown}\" has a run of dots. Draw a leader with -"
  } else {
    expect names(text) == [shown]
  }
}

test "a row line counts as a line, but is no part of the drawing" {
  expect read("\u{feff}= on\u{a0}chairs :Marie-Ange\u{a0}Sy ;; \u{a0}2/01;\r\n@") == Sketch {
    heads: [Head { at: at(2, 1) }],
    row_lines: [
      RowLine {
        line: 1,
        tag: "on chairs",
        entries: [
          Entry { text: "Marie-Ange Sy", place: none },
          Entry { text: "2/01", place: at(2, 1) },
        ],
      },
    ],
  }
}

test "a row line begins in column 1, has someone in it, and holds no head" {
  expect refusal("@\n = Sy") == "line 2, column 2: \"=\" has no meaning in a sketch"
  expect refusal(each("@\n=", "@\n= ; ;", "@\n= seated:")) == "line 2: this row has nobody in it"
  entry = each("@", "* Ali", "Awa@")
  expect refusal("@\n= Sy; {entry} ; Ba")
    == "line 2: \"{entry}\" holds a head, but a row line is no part of the drawing"
}

test "a tag is spelled like a name, and has a letter or a digit" {
  good = each("2", "Demi-cercle (J. P.), à gauche", "? seated")
  expect read("@\n= {good}: 1/1").row_lines[0].tag == good
}

test "anything else before a colon is refused" {
  bad = each(
    "",
    "?",
    "...",
    "(&)",
    "a..b",
    "a  b",
    "a - b",
    "-a",
    "a; b",
    "a\t",
    "1/1",
    "a @",
    "#a",
  )
  expect refusal("@\n= {bad}: 1/1")
    == "line 2: \"{bad}\" isn't a tag. Spell it like a name, with a letter or a digit"
}
