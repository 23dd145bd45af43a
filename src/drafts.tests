// Tests of --rows, which prints a sketch's rows as a draft of its row lines.
import random
import server/scenarios { CommandResult, run_command }
import ./crowds { draw_crowd, draw_view, each_rng, type_crowd }
import ./main { refused, with_tool }
import ./report
import ./stated { curves, draw_sitting, name_or_place, tag_of }
import ./view { View }

test "--rows prints the rows as row lines, with the caption's queries" with scenarios {
  with_tool(() => {
    expect run_command("--rows", input: curves)
      == CommandResult { stdout: "= Nana; Awa; 2/21; 2/31; Ly\n= 4/16; Sira; Bo; Ami\n" }

    typed = "@ Sy @ Ba    @\n= seated : 1/6; 1/1"
    expect run_command("--rows", input: typed) == CommandResult {
      exit_code: 1,
      stdout: "= seated: 1/1; Ba\n",
      stderr: run_command("", input: typed).stderr,
    }

    expect run_command("--rows", input: "@\n=") == refused("line 2: this row has nobody in it")
  })
}

test "--rows is refused with a crop or a mirror" with scenarios {
  with_tool(() => {
    for option in ["--mirror", "--columns 1-", "--lines 1-1"] {
      expect run_command("pair --rows {option}")
        == refused("--rows can't be used with a crop or --mirror (see --help)")
    }
  })
}

test "a draft has a name only if it fits just one head, and prints it as a caption does" {
  expect report.draft_rows("@ Ba    @ BA    @ ?    @ ߛߌ    @ Sy, Jr.    @ Ly\n\n\n* Ly").text
    == "\u{200e}= 1/1; 1/9; 1/17; ߛߌ\u{200e}; Sy, Jr.; 1/45\n"
  expect report.draft_rows("@ Koné    @ Kɔnɛ    @ Sy\n\n\n* KONE").text == "= 1/1; Kɔnɛ; Sy\n"
  expect report.draft_rows("@ Sy\n= ߛߌ: Sy").text == "\u{200e}= ߛߌ\u{200e}: Sy\n"
  expect report.draft_rows("* Sy    * Ba").text == ""
}

test "--rows gives places for names that differ only in accents" with scenarios {
  with_tool(() => {
    typed = "@ Koné      @ Kone      @ Awa\n"
    expect run_command("--rows", input: typed) == CommandResult { stdout: "= 1/1; 1/13; Awa\n" }
  })
}

test "a draft of stated rows has the same rows and tags, in the caption's order" (seed: u64) {
  var rng = each_rng(seed), expected = ""
  sitting = draw_sitting(edit rng)
  for row in 0..sitting.rows.size {
    entries = sitting.rows[row]
      .sorted_by(sitter => sitter.at.column)
      .map(sitter => name_or_place(sitter, sitting.crowd))
    start = if tag_of(row) is some(tag) { "= {tag}: " } else { "= " }
    expected.add("{start}{entries.join("; ")}\n")
  }

  expect report.draft_rows(sitting.typed)
    == report.Report { text: expected, queries: report.make(sitting.typed, View {}).queries }
}

fn expect_draft_to_change_nothing(drawing: Str, view: View) {
  made = report.make(drawing, view)
  draft = report.draft_rows(drawing)
  expect draft.queries == made.queries
  expect report.make(drawing + draft.text, view).text == made.text
}

test "adding a sketch's draft below it changes neither the caption nor the key of any print" (
  seed: u64,
) {
  var rng = each_rng(seed)
  crowd = draw_crowd(edit rng, :in_files)
  expect_draft_to_change_nothing(type_crowd(crowd), draw_view(edit rng, crowd))
}

const scraps: List<Text> = [
  "@",
  "   @ ",
  "   @ ",
  "   * ",
  "\n",
  "\r\n",
  "\n\n\n",
  "--",
  "|",
  "?",
  "Sy",
  "SY",
  "Sý",
  "2",
  "2/1",
  "Ba Jr. ",
  "Sy, Awa",
  "Awa\u{a0}Sy",
  "Marie-Ange",
  "ߛߌ",
  "علي\u{200e}",
  "王",
  "Kei\u{308}ta",
  "[unidentified]",
  "\n# A note\n",
]

test "a draft reads back, however the names are spelled and whatever is in doubt" (seed: u64) {
  var rng = random.new(seed), drawing = "@"
  for _ in 0..rng.below(40) { drawing.add(scraps[rng.below(scraps.size)]) }
  expect_draft_to_change_nothing("{drawing}\n", View {})
}
