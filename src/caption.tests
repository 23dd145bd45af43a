import ./output
import ./report
import ./view { View }

fn caption(drawing: [Str]) -> List<Text> {
  output.sentences(report.make(drawing.join("\n"), View {}).text)
}

test "one person, and one row" {
  expect caption(["@ Awa"]) == ["Pictured: Awa."]
  expect caption(["       @ Ba", "@ Sy          @ Ly"]) == ["Left to right: Sy, Ba, Ly."]
}

test "someone with no name keeps their place" {
  expect caption(["@    @ Sy  @ ?  @ Ba"])
    == ["Left to right: [unidentified], Sy, [unidentified], Ba."]
}

test "rows are titled from the back" {
  expect caption(["@ A  @ B", "", "@ C  @ D", "", "@ E  @ F"]) == [
    "Back row, left to right: A, B.",
    "Middle row, left to right: C, D.",
    "Front row, left to right: E, F.",
  ]
  expect caption(["@ A", "", "@ B", "", "@ C", "", "@ D"])
    == ["Back row: A.", "2nd row from the back: B.", "3rd row from the back: C.", "Front row: D."]
}

test "a name's own punctuation can't be taken for the caption's" {
  expect caption(["@ Sy, Awa  @ Moussa K."]) == ["Left to right: Sy, Awa; Moussa K."]
}

test "a child on a lap is described by the sitter, and takes no place in the row" {
  expect caption(["Sy @   Ba @   Ly @", "          @ Awa"])
    == ["Left to right: Sy, Ba, Ly.", "In front of Ba: Awa."]
}

test "a held child is in no row, even when level with one" {
  expect caption(["Sy @ *      @ Ba"])
    == ["Left to right: Sy, Ba.", "To the right of Sy: [unidentified]."]
  expect caption(["* Sy  * Ba"]) == ["Left to right: Sy, Ba."]
}

test "each side of a person is the viewer's" {
  expect caption(["A *   *   * C", "", "", "  *   @   *", "", "", "F *   *   * H"])
      .last_items(8)
      .join("\n")
      .replace("the unidentified person (1st from left)", "X")
      .replace("[unidentified]", "?")
    == """
      Behind and to the left of X: A.
      To the left of X: ?.
      In front and to the left of X: F.
      Behind X: ?.
      In front of X: ?.
      Behind and to the right of X: C.
      To the right of X: ?.
      In front and to the right of X: H.
      """
}

test "a nearby person is placed if their name is missing or shared" {
  expect caption(["@ Sy    @       @ Ly", "", "", "@ Ba    @       @ SY", "*       *       *"])
      .last_items(3)
    == [
      "In front of Ba: [unidentified].",
      "In front of the unidentified person (front row, 2nd from left): [unidentified].",
      "In front of SY (front row, 3rd from left): [unidentified].",
    ]
}

test "children in the same place are listed in order" {
  expect caption(["   @ Sy", "", "A * * B"])[1] == "In front of Sy, left to right: A, B."
  expect caption(["@ Sy", "", "* A", "", "* B"])[1] == "In front of Sy, top to bottom: A, B."
  expect caption(["   @ Sy", "", "A * * B", "", "C *"])[1]
    == "In front of Sy, left to right, upper before lower: A, C, B."
}
