// Tests of how a sentence is worded. sections.tests has those of titles and descriptions.
import ./output

pub fn caption(drawing: [Str]) -> List<Text> { output.caption_of(drawing.join("\n")) }

test "one person, and one row" {
  expect caption(["@ Awa"]) == ["Pictured: Awa."]
  expect caption(["       @ Ba", "@ Sy          @ Ly"]) == ["Left to right: Sy, Ba, Ly."]
}

test "someone with no name keeps their place" {
  expect caption(["@    @ Sy  @ ?  @ Ba"])
    == ["Left to right: [unidentified], Sy, [unidentified], Ba."]
}

test "a name's own punctuation can't be taken for the caption's" {
  expect caption(["@ Sy, Awa  @ Moussa K."]) == ["Left to right: Sy, Awa; Moussa K."]
}

test "children in the same place are listed in order" {
  expect caption(["   @ Sy", "", "A * * B"])[1] == "In front of Sy, left to right: A, B."
  expect caption(["@ Sy", "", "* A", "", "* B"])[1] == "In front of Sy, top to bottom: A, B."
  expect caption(["   @ Sy", "", "A * * B", "", "C *"])[1]
    == "In front of Sy, left to right, upper before lower: A, C, B."
}
