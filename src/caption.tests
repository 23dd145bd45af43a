import ./lineup
import ./naming
import ./sketch

fn caption(drawing: [Str]) -> List<Text> {
  people = naming.attach(sketch.read(drawing.join("\n"))).people
  write(lineup.arrange(people)).lines().map(line => "{line}")
}

test "one person, and one row" {
  expect caption(["@ Awa"]) == ["Pictured: Awa."]
  expect caption(["       @ Ba", "@ Sy          @ Ly"]) == ["Left to right: Sy, Ba, Ly."]
}

test "someone with no name keeps their place" {
  expect caption(["@    @ Sy  @ ?  @ Ba"])
    == ["Left to right: [unidentified], Sy, [unidentified], Ba."]
}

test "rows are titled from the back" {
  expect caption(["@ A  @ B", "", "@ C  @ D", "", "@ E  @ F"]) == [
    "Back row, left to right: A, B.",
    "Middle row, left to right: C, D.",
    "Front row, left to right: E, F.",
  ]
  expect caption(["@ A", "", "@ B", "", "@ C", "", "@ D"])
    == ["Back row: A.", "2nd row from the back: B.", "3rd row from the back: C.", "Front row: D."]
}

test "a name's own punctuation can't be taken for the caption's" {
  expect caption(["@ Sy, Awa  @ Moussa K."]) == ["Left to right: Sy, Awa; Moussa K."]
}

test "names in N'Ko keep their sides" {
  expect caption(["@ ߊߥߊ  @ ߛߌ"]) == ["Left to right: ߊߥߊ\u{200e}, ߛߌ\u{200e}."]
}

expect [1, 2, 3, 4, 11, 13, 21, 112].map(number => ordinal(number)).join(" ")
  == "1st 2nd 3rd 4th 11th 13th 21st 112th"
