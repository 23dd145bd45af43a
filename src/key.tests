import ./crowds { draw_crowd, draw_view, each_rng, print_crowd }
import ./output
import ./report
import ./view { View }

fn key(drawing: [Str]) -> Text { output.key_in(report.make(drawing.join("\n"), View {}).text) }

test "the key has a plan of the heads, and a line for each" {
  expect key(["          @ Koné", "   @", "", "", "Sy @      @ Ba", "   * Awa"]) == """
    Key

             2
      1


      3      4
      5

    1  [unidentified]  back row
    2  Koné            back row
    3  Sy              front row
    4  Ba              front row
    5  Awa             in front of Sy

    """
}

test "the plan is widened where numbers would run together" {
  expect key(["@@@@@@@@@@@", " *"]).lines()[2..4]
    == ["  1  2  3  4  5  6  7  8  9  10 11", "     12"]
}

test "the plan has each head where the viewer sees it" (seed: u64) {
  var rng = each_rng(seed)
  crowd = draw_crowd(edit rng, :anywhere)
  view = draw_view(edit rng, crowd)
  var drawn = List<Point>()
  for line, typed in output.lines_in_plan(print_crowd(crowd, view)) {
    for column in 1..typed.size {
      if typed[column - 1] == ' ' and typed[column] != ' ' { drawn.push(Point { line, column }) }
    }
  }

  seen = crowd
    .filter(sitter => sitter.is_in(view))
    .map(sitter => (sitter.at.line, sitter.seen_column(view)))
    .sorted()
  top = seen[0].0
  left = seen.map(((_, column)) => column).min() else panic("the crop keeps someone")
  expect drawn
    == seen.map(((line, column)) => Point { line: line - top, column: 2 + column - left })
}
