// These tests type row lines below a drawing, and check the rows, tags and queries that are
// printed. spelling.tests has those of which head a name fits, and drafts.tests those of --rows.
import random
import server/scenarios { CommandResult, run_command }
import ./crowds { Sitter, draw_crowd, draw_view, each_rng, model_titles, read_groups, type_crowd }
import ./main { refused, with_tool }
import ./output { caption_of }
import ./report
import ./view { View }

pub fn refusal(typed: Str) -> Text {
  _ = report.make(typed, View {}) catch BadEntry(bad) { return bad.message() }
  "accepted"
}

pub const curves = """
  @ Sy                                    @ Ly
            @ Awa     @ Ba      @
  Nana @                                       @ Ami
                 @ Ba      @ Sira    @ Bo
                           * Ali

  """

test "stated rows replace those that would be found, and have their tags" with scenarios {
  with_tool(() => {
    row_lines = "= standing: Sy; Awa; 2/21; 2/31; Ly\n= seated: Ami; Nana; 4/16; Sira; Bo;\n"
    expect run_command("", input: curves + row_lines) == CommandResult {
      stdout: """
        Back row, standing, left to right: Sy, Awa, Ba, [unidentified], Ly.
        Front row, seated, left to right: Nana, Ba, Sira, Bo, Ami.
        In front of Sira: Ali.

        Key

          1                                       5
                    2         3         4
               6                                       10
                         7         8         9
                                   11

         1  Sy              back row, standing
         2  Awa             back row, standing
         3  Ba              back row, standing
         4  [unidentified]  back row, standing
         5  Ly              back row, standing
         6  Nana            front row, seated
         7  Ba              front row, seated
         8  Sira            front row, seated
         9  Bo              front row, seated
        10  Ami             front row, seated
        11  Ali             in front of Sira

        """,
    }
  })
}

test "a stated row may have one person, or any shape" {
  expect caption_of("@ Sy      @ Ba\n\n\n\n\n@ Ly      @ Bo\n= Ba\n= Bo; Ly; Sy")
    == ["Back row: Ba.", "Front row, left to right, upper before lower: Sy, Ly, Bo."]
}

test "a place has to be a head's, and a head has to be an @ that's listed once" {
  drawing = "@ Sy      * Ali"
  place = each("1/2", "1/3", "2/1", "0/0")
  expect refusal("{drawing}\n= {place}") == "line 2: \"{place}\" is a place with no head"
  child = each("Ali", "ALÍ", "1/11")
  expect refusal("{drawing}\n= {child}")
    == "line 2: \"{child}\" is marked *, so it can't be in a row"
  expect refusal("{drawing}\n= Sy; 1/1") == "line 2: \"1/1\" is a head that's already listed"
  expect refusal("{drawing}\n= Sy\n= Sy") == "line 3: \"Sy\" is a head that's already listed"
}

test "a row line that doesn't single out a head is refused" with scenarios {
  with_tool(() => {
    expect run_command("", input: "@ Ba      @ Awa     @ Ba\n= Ba; Awa; 1/21\n")
      == refused("line 2: \"Ba\" is the name of several heads. Give a place as line/column")
    expect run_command(
      "",
      input: "@ Sy      @ Awa\n\n\n@ Ly      @ Ami\n= Sy; Awa\n= Ly; Ami; 1/11\n",
    ) == refused("line 6: \"1/11\" is a head that's already listed")
  })
}

test "a row line has one colon at most" {
  expect refusal("@ Sy\n= seated: left: Sy").starts_with("line 2: \"left: Sy\" is no head's name")
}

test "the tag of a print's only row stands alone" with scenarios {
  with_tool(() => {
    row_lines = "= Sy; Awa; 2/21; 2/31; Ly\n= élèves: Ami; Nana; 4/16; Sira; Bo;\n"
    expect run_command("--lines 3- --mirror", input: curves + row_lines) == CommandResult {
      stdout: """
        Élèves, left to right: Ami, Bo, Sira, Ba, Nana.
        In front of Sira: Ali.

        Key

          1                                       5
                    2         3         4
                              6

        1  Ami   élèves
        2  Bo    élèves
        3  Sira  élèves
        4  Ba    élèves
        5  Nana  élèves
        6  Ali   in front of Sira

        """,
    }
  })
}

test "row lines may come first, and a tag is part of a description" with scenarios {
  with_tool(() => {
    typed = """
      = Awa; Ami
      = seated: Sy; 4/11
      @ Awa     @ Ami
      @ Sy      @
                * Ali

      """
    expect run_command("", input: typed) == CommandResult {
      stdout: """
        Back row, left to right: Awa, Ami.
        Front row, seated, left to right: Sy, [unidentified].
        In front of the unidentified person (front row, seated, 2nd from left): Ali.

        Key

          1         2
          3         4
                    5

        1  Awa             back row
        2  Ami             back row
        3  Sy              front row, seated
        4  [unidentified]  front row, seated
        5  Ali             in front of the unidentified person (front row, seated, 2nd from left)

        """,
    }
  })
}

test "a print that shows nobody from a stated row is grouped afresh, with no tag" with scenarios {
  with_tool(() => {
    typed = """
      @ Sy      @ Ba

      * Ali     * Bo
      = seated: Sy; Ba

      """
    expect run_command("--lines 3-", input: typed) == CommandResult {
      stdout: "Left to right: Ali, Bo.\n\nKey\n\n  1         2\n\n1  Ali\n2  Bo\n",
    }
  })
}

test "a tag takes a capital only where it opens the sentence" {
  (tag, opening) = each(
    ("élèves", "Élèves"),
    ("«ɲɛ»", "«Ɲɛ»"),
    ("2nd year", "2nd year"),
    ("the PTA", "The PTA"),
    ("ߛߌ", "\u{200e}ߛߌ\u{200e}"),
  )
  mark = if tag == "ߛߌ" { "\u{200e}" } else { "" }
  expect caption_of("@\n* Ali\n= {tag}: 1/1") == [
    "{opening}: [unidentified].",
    "In front of the unidentified person ({tag}{mark}, 1st from left): Ali.",
  ]
  expect caption_of("@ Sy\n\n\n@ Ba\n= {tag}: Sy\n= Ba")
    == ["Back row, {tag}{mark}: Sy.", "Front row: Ba."]
}

test "an @ that's in no stated row is between rows, and is queried for that alone" with scenarios {
  with_tool(() => {
    typed = """
                  @ Awa       @ Ami
      @ Sy    Ali @                       @ Ly
      = seated: Sy; Awa; Ami; Ly

      """
    expect run_command("", input: typed) == CommandResult {
      exit_code: 1,
      stdout: """
        Seated, left to right: Sy, Awa, Ami, Ly.
        In front of Awa: Ali.

        Key

                      2           3
          1           5                       4

        1  Sy   seated
        2  Awa  seated
        3  Ami  seated
        4  Ly   seated
        5  Ali  in front of Awa

        """,
      stderr: "query: the head at line 2, column 13 is in no stated row. Add it to one, or mark it "
        + "*.\n",
    }
  })
}

test "a row that's stated out of order is kept there, and queried" with scenarios {
  with_tool(() => {
    expect run_command("", input: "@ Awa     @ Ami\n\n\n@ Sy      @ Ly\n= Sy; Ly\n= Awa; Ami\n")
      == CommandResult {
        exit_code: 1,
        stdout: """
          Back row, left to right: Sy, Ly.
          Front row, left to right: Awa, Ami.

          Key

            3         4


            1         2

          1  Sy   back row
          2  Ly   back row
          3  Awa  front row
          4  Ami  front row

          """,
        stderr: "query: the row on line 6 is drawn behind the one on line 5. State rows from the "
          + "back.\n",
      }
  })
}

// The tests below draw a crowd of any shape, and put its people into rows at random.

// The crowd and each row are in reading order, and the rows are from the back. `typed` has a line
// for each row, from `first_row_line` on.
pub data Sitting { crowd: List<Sitter>, rows: List<List<Sitter>>, first_row_line: Int, typed: Text }

fn place_of(sitter: Sitter) -> Text { "{sitter.at.line}/{sitter.at.column}" }

pub fn name_or_place(sitter: Sitter, crowd: [Sitter]) -> Text {
  is_shared = crowd.count(other => other.name == sitter.name) > 1
  if sitter.name is some(name) and not is_shared { name } else { place_of(sitter) }
}

pub fn tag_of(row: Int) -> Text? {
  if row % 3 == 1 { none } else { "tag{row}" }
}

pub fn draw_sitting(edit rng: random.Rng) -> Sitting {
  var crowd = draw_crowd(edit rng, :in_files), rows = List<List<Sitter>>()
  crowd[rng.below(crowd.size)].is_held = false  // A row line needs someone.
  var unheld = crowd.filter(sitter => not sitter.is_held), typed = type_crowd(crowd)
  rng.shuffle(edit unheld)
  first_row_line = typed.lines().size + 1
  for sitter in unheld {
    if rows.size > 0 and rng.chance(0.2) { continue }
    if rows.is_empty() or rng.chance(0.3) {
      typed.add(if rows.is_empty() { "=" } else { "\n=" })
      if tag_of(rows.size) is some(tag) { typed.add(" {tag}:") }
      rows.push([])
    }

    rows[rows.size - 1].push(sitter)
    entry = if rng.chance(0.3) { place_of(sitter) } else { name_or_place(sitter, crowd) }
    typed.add("{" ".repeat(rng.below(3))}{entry}{" ".repeat(rng.below(3))};")
  }

  in_reading_order = rows.map(row => crowd.filter(sitter => row.has(sitter)))
  Sitting { crowd, rows: in_reading_order, first_row_line, typed }
}

test "everyone in the print who's on a row line is in that row, and nobody else is" (seed: u64) {
  var rng = each_rng(seed)
  sitting = draw_sitting(edit rng)
  view = draw_view(edit rng, sitting.crowd)
  printed = report.make(sitting.typed, view).text
  shown = sitting.crowd.filter(sitter => sitter.is_in(view))
  from_left = shown.sorted_by(sitter => (sitter.seen_column(view), sitter.at.line))
  expected = sitting.rows
    .map(row => from_left.filter(sitter => row.has(sitter)))
    .filter(row => not row.is_empty())
  if expected.is_empty() {
    // They're grouped afresh, as they would be if the sketch had no rows at all.
    all_held = type_crowd(sitting.crowd).replace("@", "*")
    expect printed == report.make(all_held, view).text
    return
  }

  groups = read_groups(printed, sitting.crowd, view)
  expect groups.filter(group => group.is_row()).map(row => row.members) == expected
  expect output.names_in_caption(printed)
    == groups.flat_map(group => group.members).map(sitter => sitter.printed_name())
  expect output.names_in_caption(printed).size == shown.size

  // Each row keeps its own tag, whichever title the crop leaves it with.
  sentences = output.sentences(printed)
  for index, title in model_titles(expected.size) {
    row = sitting.rows.find_where(row => row.has(expected[index][0])) else panic("it's stated")
    place = [title, tag_of(row) else ""].filter(part => not part.is_empty()).join(", ")
    expect groups[index].place == place and sentences[index].lower_ascii().starts_with(place)
  }
}

test "just the unlisted heads and then the rows out of order are queried, last, whatever the print" (
  seed: u64,
) {
  var rng = each_rng(seed), expected = List<Text>()
  sitting = draw_sitting(edit rng)
  for sitter in sitting.crowd {
    if sitter.is_held or sitting.rows.any(row => row.has(sitter)) { continue }
    expected.push(
      "the head at line {sitter.at.line}, column {sitter.at.column} is in no stated row. Add it to "
        + "one, or mark it *."
    )
  }

  for row in 1..sitting.rows.size {
    // These are in reading order, so each runs from its top head to its bottom one.
    own = sitting.rows[row].map(sitter => sitter.at.line)
    before = sitting.rows[row - 1].map(sitter => sitter.at.line)
    if own[0] < before[0] and own[own.size - 1] < before[before.size - 1] {
      line = sitting.first_row_line + row
      expected.push(
        "the row on line {line} is drawn behind the one on line {line - 1}. State rows from the back."
      )
    }
  }

  // A far name makes another query.
  view = draw_view(edit rng, sitting.crowd)
  printed = report.make("{sitting.typed}\n\n\nSy", view).queries
  expect printed[0].starts_with("\"Sy\"") and printed[1..] == expected
}
