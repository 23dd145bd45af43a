// Tests of what a crop or a mirror does to a print.
import server/scenarios { CommandResult, run_command }
import ./crowds { Sitter, draw_crowd, draw_view, each_rng, groups_in }
import ./main { refused, with_tool }
import ./output
import ./report

pub const family = """
  Sy @     Ba @     Ly @

  Awa @    Oumou @     @ Fanta
      * Ali
  """

fn caption_in(typed: Str, view: View) -> Text { output.caption_of(typed, view).join("\n") }

pub fn columns(first: Int, last: Int) -> View { View { columns: Span { first, last } } }

test "a mirror reverses each row and each side" {
  expect caption_in(family, View { is_mirrored: true }) == """
    Back row, left to right: Ly, Ba, Sy.
    Front row, left to right: Fanta, Oumou, Awa.
    In front of Awa: Ali.
    """
  expect caption_in("Sy @ *", View { is_mirrored: true })
    == "Pictured: Sy.\nTo the left of Sy: [unidentified]."
}

test "a crop keeps heads on its edge, and their names from beyond it" {
  expect caption_in(family, columns(13, 22)) == """
    Back row, left to right: Ba, Ly.
    Front row, left to right: Oumou, Fanta.
    """
  expect caption_in(family, columns(14, 21)) == "Pictured: Oumou."
}

test "a crop is in the sketch's columns, even when the print is mirrored" {
  expect caption_in(family, View { ..columns(1, 13), is_mirrored: true })
    == "Back row, left to right: Ba, Sy.\nFront row: Awa.\nIn front of Awa: Ali."
}

test "rows are titled by what's left" {
  expect caption_in(family, View { lines: Span { first: 2 } })
    == "Left to right: Awa, Oumou, Fanta.\nIn front of Awa: Ali."
  expect caption_in(family, View { lines: Span { first: 4 } }) == "Pictured: Ali."
}

test "nobody is described by someone who's cropped away" {
  expect caption_in("Sy @       @ Ba\n     * Ali", columns(5, 20))
    == "Pictured: Ba.\nIn front and to the left of Ba: Ali."
}

test "cropping away one of two heads doesn't settle a tie" {
  expect caption_in("@ Awa @", columns(1, 5)) == "Pictured: [unidentified]."
  expect report.make("@ Awa @", columns(1, 5)).queries.size == 1
}

test "a tie is queried in full, though the print shows one of its heads" with scenarios {
  with_tool(() => {
    typed = "@ Awa @ Moussa\n"
    expect run_command("--columns -5", input: typed) == CommandResult {
      exit_code: 1,
      stdout: "Pictured: [unidentified].\n\nKey\n\n  1\n\n1  [unidentified]\n",
      stderr: "query: \"Awa\" (line 1, column 3) is equally close to the heads at line 1, "
        + "column 1 and at line 1, column 7. Which is it?\n",
    }
  })
}

test "every query is printed, even for a part that's cropped away" with scenarios {
  with_tool(() => {
    result = run_command("--lines 1-1", input: "@ Ly\n\n\n@ Sy @\n\n\nBa")
    expect result.exit_code == 1 and result.stdout.starts_with("Pictured: Ly.\n")
    expect result.stderr.lines().map(line => "{line.cut('(').0}")
      == ["query: \"Sy\" ", "query: \"Ba\" "]
  })
}

test "options crop and mirror the print" with scenarios {
  with_tool(() => {
    expect run_command("pair --mirror").stdout.starts_with("Left to right: Ba, Sy.\n")
    expect run_command("pair --columns -6").stdout.starts_with("Pictured: Sy.\n")
    expect run_command("pair --columns 7- --lines 1-1").stdout.starts_with("Pictured: Ba.\n")
    expect run_command("pair --lines 2-") == refused("the crop leaves nobody in the print")
    expect run_command("pair --columns 9-3").exit_code == 2
  })
}

fn rows_in(crowd: [Sitter], view: View) -> List<List<Sitter>> {
  groups_in(crowd, view).filter(group => group.is_row()).map(row => row.members)
}

test "a crop or a mirror doesn't regroup the rows, and a held child is in none" (seed: u64) {
  var rng = each_rng(seed)
  crowd = draw_crowd(edit rng, :anywhere)
  view = draw_view(edit rng, crowd)
  whole = rows_in(crowd, View {})
  if crowd.all(sitter => sitter.is_held) { return }
  expect whole.all(row => row.all(sitter => not sitter.is_held))

  left =
    whole.map(row => row.filter(sitter => sitter.is_in(view))).filter(row => not row.is_empty())
  if left.is_empty() { return }  // Those who are shown are then grouped afresh.
  expect rows_in(crowd, view)
    == left.map(row => if view.is_mirrored { row.reversed() } else { row })
}
