// These tests type row lines below a drawing, and check what's printed.
import random
import ./crowds { Sitter, draw_crowd, draw_view, model_titles, read_groups, type_crowd }
import ./output { caption_of }
import ./report
import ./view { View }

pub fn refusal(typed: Str) -> Text {
  _ = report.make(typed, View {}) catch BadEntry(bad) { return bad.message() }
  "accepted"
}

test "a stated row may have one person, or any shape" {
  expect caption_of("@ Sy      @ Ba\n\n\n\n\n@ Ly      @ Bo\n= Ba\n= Bo; Ly; Sy")
    == ["Back row: Ba.", "Front row, left to right, upper before lower: Sy, Ly, Bo."]
}

test "a place has to be a head's, and a head has to be an @ that's listed once" {
  drawing = "@ Sy      * Ali"
  place = each("1/2", "1/3", "2/1", "0/0")
  expect refusal("{drawing}\n= {place}") == "line 2: \"{place}\" is a place with no head"
  child = each("Ali", "ALÍ", "1/11")
  expect refusal("{drawing}\n= {child}")
    == "line 2: \"{child}\" is marked *, so it can't be in a row"
  expect refusal("{drawing}\n= Sy; 1/1") == "line 2: \"1/1\" is a head that's already listed"
  expect refusal("{drawing}\n= Sy\n= Sy") == "line 3: \"Sy\" is a head that's already listed"
}

test "a row line has one colon at most" {
  expect refusal("@ Sy\n= seated: left: Sy").starts_with("line 2: \"left: Sy\" is no head's name")
}

test "a tag takes a capital only where it opens the sentence" {
  (tag, opening) = each(
    ("élèves", "Élèves"),
    ("«ɲɛ»", "«Ɲɛ»"),
    ("2nd year", "2nd year"),
    ("the PTA", "The PTA"),
    ("ߛߌ", "\u{200e}ߛߌ\u{200e}"),
  )
  mark = if tag == "ߛߌ" { "\u{200e}" } else { "" }
  expect caption_of("@\n* Ali\n= {tag}: 1/1") == [
    "{opening}: [unidentified].",
    "In front of the unidentified person ({tag}{mark}, 1st from left): Ali.",
  ]
  expect caption_of("@ Sy\n\n\n@ Ba\n= {tag}: Sy\n= Ba")
    == ["Back row, {tag}{mark}: Sy.", "Front row: Ba."]
}

test "a draft has a name only if it fits just one head, and prints it as a caption does" {
  expect report.draft_rows("@ Ba    @ BA    @ ?    @ ߛߌ    @ Sy, Jr.    @ Ly\n\n\n* Ly").text
    == "\u{200e}= 1/1; 1/9; 1/17; ߛߌ\u{200e}; Sy, Jr.; 1/45\n"
  expect report.draft_rows("@ Koné    @ Kɔnɛ    @ Sy\n\n\n* KONE").text == "= 1/1; Kɔnɛ; Sy\n"
  expect report.draft_rows("@ Sy\n= ߛߌ: Sy").text == "\u{200e}= ߛߌ\u{200e}: Sy\n"
  expect report.draft_rows("* Sy    * Ba").text == ""
}

// The tests below draw a crowd of any shape, and put its people into rows at random.

// The crowd and each row are in reading order, and the rows are from the back. `typed` has a line
// for each row, from `first_row_line` on.
data Sitting { crowd: List<Sitter>, rows: List<List<Sitter>>, first_row_line: Int, typed: Text }

fn place_of(sitter: Sitter) -> Text { "{sitter.at.line}/{sitter.at.column}" }

fn name_or_place(sitter: Sitter, crowd: [Sitter]) -> Text {
  is_shared = crowd.count(other => other.name == sitter.name) > 1
  if sitter.name is some(name) and not is_shared { name } else { place_of(sitter) }
}

fn tag_of(row: Int) -> Text? {
  if row % 3 == 1 { none } else { "tag{row}" }
}

fn draw_sitting(edit rng: random.Rng) -> Sitting {
  var crowd = draw_crowd(edit rng, :in_files), rows = List<List<Sitter>>()
  crowd[rng.below(crowd.size)].is_held = false  // A row line needs someone.
  var unheld = crowd.filter(sitter => not sitter.is_held), typed = type_crowd(crowd)
  rng.shuffle(edit unheld)
  first_row_line = typed.lines().size + 1
  for sitter in unheld {
    if rows.size > 0 and rng.chance(0.2) { continue }
    if rows.is_empty() or rng.chance(0.3) {
      typed.add(if rows.is_empty() { "=" } else { "\n=" })
      if tag_of(rows.size) is some(tag) { typed.add(" {tag}:") }
      rows.push([])
    }

    rows[rows.size - 1].push(sitter)
    entry = if rng.chance(0.3) { place_of(sitter) } else { name_or_place(sitter, crowd) }
    typed.add("{" ".repeat(rng.below(3))}{entry}{" ".repeat(rng.below(3))};")
  }

  in_reading_order = rows.map(row => crowd.filter(sitter => row.has(sitter)))
  Sitting { crowd, rows: in_reading_order, first_row_line, typed }
}

test "everyone in the print who's on a row line is in that row, and nobody else is" (seed: u64) {
  var rng = random.new(seed)
  sitting = draw_sitting(edit rng)
  view = draw_view(edit rng, sitting.crowd)
  printed = report.make(sitting.typed, view).text
  shown = sitting.crowd.filter(sitter => sitter.is_in(view))
  from_left = shown.sorted_by(sitter => (sitter.seen_column(view), sitter.at.line))
  expected = sitting.rows
    .map(row => from_left.filter(sitter => row.has(sitter)))
    .filter(row => not row.is_empty())
  if expected.is_empty() {
    // They're grouped afresh, as they would be if the sketch had no rows at all.
    all_held = type_crowd(sitting.crowd).replace("@", "*")
    expect printed == report.make(all_held, view).text
    return
  }

  groups = read_groups(printed, sitting.crowd, view)
  expect groups.filter(group => group.is_row()).map(row => row.members) == expected
  expect output.names_in_caption(printed)
    == groups.flat_map(group => group.members).map(sitter => sitter.printed_name())
  expect output.names_in_caption(printed).size == shown.size

  // Each row keeps its own tag, whichever title the crop leaves it with.
  sentences = output.sentences(printed)
  for index, title in model_titles(expected.size) {
    row = sitting.rows.find_where(row => row.has(expected[index][0])) else panic("it's stated")
    place = [title, tag_of(row) else ""].filter(part => not part.is_empty()).join(", ")
    expect groups[index].place == place and sentences[index].lower_ascii().starts_with(place)
  }
}

test "just the unlisted heads and then the rows out of order are queried, last, whatever the print" (
  seed: u64,
) {
  var rng = random.new(seed), expected = List<Text>()
  sitting = draw_sitting(edit rng)
  for sitter in sitting.crowd {
    if sitter.is_held or sitting.rows.any(row => row.has(sitter)) { continue }
    expected.push(
      "the head at line {sitter.at.line}, column {sitter.at.column} is in no stated row. Add it to "
        + "one, or mark it *."
    )
  }

  for row in 1..sitting.rows.size {
    // These are in reading order, so each runs from its top head to its bottom one.
    own = sitting.rows[row].map(sitter => sitter.at.line)
    before = sitting.rows[row - 1].map(sitter => sitter.at.line)
    if own[0] < before[0] and own[own.size - 1] < before[before.size - 1] {
      line = sitting.first_row_line + row
      expected.push(
        "the row on line {line} is drawn behind the one on line {line - 1}. State rows from the back."
      )
    }
  }

  // A far name makes another query.
  view = draw_view(edit rng, sitting.crowd)
  printed = report.make("{sitting.typed}\n\n\nSy", view).queries
  expect printed[0].starts_with("\"Sy\"") and printed[1..] == expected
}

test "a draft of stated rows has the same rows and tags, in the caption's order" (seed: u64) {
  var rng = random.new(seed), expected = ""
  sitting = draw_sitting(edit rng)
  for row in 0..sitting.rows.size {
    entries = sitting.rows[row]
      .sorted_by(sitter => sitter.at.column)
      .map(sitter => name_or_place(sitter, sitting.crowd))
    start = if tag_of(row) is some(tag) { "= {tag}: " } else { "= " }
    expected.add("{start}{entries.join("; ")}\n")
  }

  expect report.draft_rows(sitting.typed)
    == report.Report { text: expected, queries: report.make(sitting.typed, View {}).queries }
}

fn expect_draft_to_change_nothing(drawing: Str, view: View) {
  made = report.make(drawing, view)
  draft = report.draft_rows(drawing)
  expect draft.queries == made.queries
  expect report.make(drawing + draft.text, view).text == made.text
}

test "adding a sketch's draft below it changes neither the caption nor the key of any print" (
  seed: u64,
) {
  var rng = random.new(seed)
  crowd = draw_crowd(edit rng, :in_files)
  expect_draft_to_change_nothing(type_crowd(crowd), draw_view(edit rng, crowd))
}

const scraps: List<Text> = [
  "@",
  "   @ ",
  "   @ ",
  "   * ",
  "\n",
  "\r\n",
  "\n\n\n",
  "--",
  "|",
  "?",
  "Sy",
  "SY",
  "Sý",
  "2",
  "2/1",
  "Ba Jr. ",
  "Sy, Awa",
  "Awa\u{a0}Sy",
  "Marie-Ange",
  "ߛߌ",
  "علي\u{200e}",
  "王",
  "Kei\u{308}ta",
  "[unidentified]",
  "\n# A note\n",
]

test "a draft reads back, however the names are spelled and whatever is in doubt" (seed: u64) {
  var rng = random.new(seed), drawing = "@"
  for _ in 0..rng.below(40) { drawing.add(scraps[rng.below(scraps.size)]) }
  expect_draft_to_change_nothing("{drawing}\n", View {})
}
