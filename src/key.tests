import ./output
import ./report
import ./view { View }

fn key(drawing: [Str]) -> Text { output.key_in(report.make(drawing.join("\n"), View {}).text) }

test "the key has a plan of the heads, and a line for each" {
  expect key(["          @ Koné", "   @", "", "", "Sy @      @ Ba", "   * Awa"]) == """
    Key

             2
      1


      3      4
      5

    1  [unidentified]  back row
    2  Koné            back row
    3  Sy              front row
    4  Ba              front row
    5  Awa             in front of Sy

    """
}

test "the plan is widened where numbers would run together" {
  expect key(["@@@@@@@@@@@", " *"]).lines()[2..4]
    == ["  1  2  3  4  5  6  7  8  9  10 11", "     12"]
}
