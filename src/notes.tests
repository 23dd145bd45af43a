import server/scenarios { run_command }
import ./main { refused, with_tool }
import ./sketch { Head, Piece, at, marks_in, read, refusal }

test "comments, a byte-order mark and CR LF move nothing" {
  note = each("# Sitting 12 @ noon", " # Sitting 12", "#12")
  expect read("\u{feff}@\r\n{note}\r\n@\r\n").heads.map(head => head.at) == [at(1, 1), at(3, 1)]
  expect read("\u{feff}# Sitting 12 @ noon\n@").heads == [Head { at: at(2, 1) }]
}

test "a note may only hold a head after # and an ordinary space in column 1" {
  expect refusal("@\n # Sitting 12 @ noon").starts_with("line 2, column 2: this note holds a head")
  expect refusal(each("#*", "#\t@", "#\u{a0}@")).starts_with("line 1, column 1: this note holds")
}

test "a row that begins with # is refused, and isn't taken for a note" with scenarios {
  with_tool(() => {
    expect run_command("", input: "  @ Sy      @ Ba\n\n\n#3 @      @ Awa      @ Ami\n") == refused(
      "line 4, column 1: this note holds a head. Remove the #, or start the line with \"# \""
    )
  })
}

table Opening | text: Str {
  no_note     | ""
  spaced      | "# "
  bare        | "#"
  numbered    | "#3 "
  doubled     | "## "
  indented    | "  # "
  tabbed      | "\t# "
}

test "every mark is a head or is refused, unless its line begins with # and a space" (
  lines: List<(Opening, List<Piece>)>,
) {
  var text = "@"
  for (opening, pieces) in lines {
    text.add("\n{opening.text}{pieces.map(piece => piece.text).join("")}")
  }

  marks = marks_in(text)
  typed = text.lines()
  for mark in marks {
    hash = typed[mark.at.line - 1].find('#') else continue
    expect refusal(text)
      == "line {mark.at.line}, column {hash + 1}: this note holds a head. Remove the #, or start "
        + "the line with \"# \""
    return
  }

  expect read(text).heads == marks
}

test "a note that holds a line break is refused, and doesn't swallow the row after it"
    with scenarios {
  with_tool(() => {
    expect run_command("", input: "# note\u{2028}@ Sy      @ Ba\n\n\n@ Awa     @ Ami\n")
      == refused("line 1, column 7: U+2028 has no meaning in a sketch")
  })
}

table Break    | text: Str  | code: Str {
  vertical_tab | "\u{b}"    | "000B"
  form_feed    | "\u{c}"    | "000C"
  lone_cr      | "\r"       | "000D"
  next_line    | "\u{85}"   | "0085"
  line         | "\u{2028}" | "2028"
  paragraph    | "\u{2029}" | "2029"
}

test "a line break is refused in the same words, in a note of any kind or in the drawing" (
  opening: Opening,
  before: List<Piece>,
  line_break: Break,
  after: List<Piece>,
) {
  start = opening.text + on_one_line(before)
  expect refusal("@\r\n{start}{line_break.text}{on_one_line(after)}")
    == "line 2, column {start.size + 1}: U+{line_break.code} has no meaning in a sketch"
}

fn on_one_line(pieces: [Piece]) -> Text {
  pieces.filter(piece => piece is not :newline).map(piece => piece.text).join("")
}

test "a line break in a note is placed by width on screen, even before the # or a CR LF" {
  expect refusal("# 王e\u{301}\u{85}\n@").starts_with("line 1, column 6: U+0085")
  expect refusal("@\n \u{c}# note").starts_with("line 2, column 2: U+000C")
  expect refusal("# note\r\r\n@").starts_with("line 1, column 7: U+000D")
}
