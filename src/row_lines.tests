// Tests of how a row line is spelled. stated.tests has those of what it does.
import ./sketch { Head, at, refusal }

test "a row line counts as a line, but is no part of the drawing" {
  expect sketch.read("\u{feff}= on\u{a0}chairs :Marie-Ange\u{a0}Sy ;; \u{a0}2/01;\r\n@") == Sketch {
    heads: [Head { at: at(2, 1) }],
    row_lines: [
      RowLine {
        line: 1,
        tag: "on chairs",
        entries: [
          Entry { text: "Marie-Ange Sy", place: none },
          Entry { text: "2/01", place: at(2, 1) },
        ],
      },
    ],
  }
}

test "a row line begins in column 1, has someone in it, and holds no head" {
  expect refusal("@\n = Sy") == "line 2, column 2: \"=\" has no meaning in a sketch"
  expect refusal(each("@\n=", "@\n= ; ;", "@\n= seated:")) == "line 2: this row has nobody in it"
  entry = each("@", "* Ali", "Awa@")
  expect refusal("@\n= Sy; {entry} ; Ba")
    == "line 2: \"{entry}\" holds a head, but a row line is no part of the drawing"
}

test "a tag is spelled like a name, and has a letter or a digit" {
  good = each("2", "Demi-cercle (J. P.), à gauche", "? seated")
  expect sketch.read("@\n= {good}: 1/1").row_lines[0].tag == good
}

test "anything else before a colon is refused" {
  bad = each(
    "",
    "?",
    "...",
    "(&)",
    "a..b",
    "a  b",
    "a - b",
    "-a",
    "a; b",
    "a\t",
    "1/1",
    "a @",
    "#a",
  )
  expect refusal("@\n= {bad}: 1/1")
    == "line 2: \"{bad}\" isn't a tag. Spell it like a name, with a letter or a digit"
}

test "a bad tag is reported before a head, and the first entry with a head before the rest" {
  expect refusal("@\n= a @: Sy *").starts_with("line 2: \"a @\" isn't a tag")
  expect refusal("@\n= a: b: @; *").starts_with("line 2: \"b: @\" holds a head")
}
