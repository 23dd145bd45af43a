// Tests of how rows are titled, and how people between them are described.
import server/scenarios { CommandResult, run_command }
import ./caption { caption }
import ./crowds {
  Group, Sitter, draw_crowd, draw_view, each_rng, groups_in, model_ordinal, model_titles,
  print_crowd,
}
import ./main { with_tool }
import ./output
import ./view { View }

test "rows are titled from the back" {
  expect caption(["@ A  @ B", "", "@ C  @ D", "", "@ E  @ F"]) == [
    "Back row, left to right: A, B.",
    "Middle row, left to right: C, D.",
    "Front row, left to right: E, F.",
  ]
  expect caption(["@ A", "", "@ B", "", "@ C", "", "@ D"])
    == ["Back row: A.", "2nd row from the back: B.", "3rd row from the back: C.", "Front row: D."]
}

test "a child on a lap is described by the sitter, and takes no place in the row" {
  expect caption(["Sy @   Ba @   Ly @", "          @ Awa"])
    == ["Left to right: Sy, Ba, Ly.", "In front of Ba: Awa."]
}

test "a held child is in no row, even when level with one" {
  expect caption(["Sy @ *      @ Ba"])
    == ["Left to right: Sy, Ba.", "To the right of Sy: [unidentified]."]
  expect caption(["* Sy  * Ba"]) == ["Left to right: Sy, Ba."]
}

test "each side of a person is the viewer's" {
  expect caption(["A *   *   * C", "", "", "  *   @   *", "", "", "F *   *   * H"])
      .last_items(8)
      .join("\n")
      .replace("the unidentified person (1st from left)", "X")
      .replace("[unidentified]", "?")
    == """
      Behind and to the left of X: A.
      To the left of X: ?.
      In front and to the left of X: F.
      Behind X: ?.
      In front of X: ?.
      Behind and to the right of X: C.
      To the right of X: ?.
      In front and to the right of X: H.
      """
}

test "a nearby person is placed if their name is missing or shared" {
  expect caption(["@ Sy    @       @ Ly", "", "", "@ Ba    @       @ SY", "*       *       *"])
      .last_items(3)
    == [
      "In front of Ba: [unidentified].",
      "In front of the unidentified person (front row, 2nd from left): [unidentified].",
      "In front of SY (front row, 3rd from left): [unidentified].",
    ]
}

test "a description takes Ba and BA for one name, but not Koné and Kone" with scenarios {
  with_tool(() => {
    typed = """
      @ Koné      @ Kone      @ Ba      @ BA      @ Sy, Awa

      * Ali                   * Bo

      """
    expect run_command("", input: typed) == CommandResult {
      stdout: """
        Left to right: Koné; Kone; Ba; BA; Sy, Awa.
        In front of Koné: Ali.
        In front of Ba (3rd from left): Bo.

        Key

          1           2           3         4         5

          6                       7

        1  Koné
        2  Kone
        3  Ba
        4  BA
        5  Sy, Awa
        6  Ali      in front of Koné
        7  Bo       in front of Ba (3rd from left)

        """,
    }
  })
}

// The tests below draw a crowd of any shape, and check what's printed against where each head is
// seen. They take the rows as printed, since rows.tests checks how those are found.

test "each sentence runs from the viewer's left, and the titled rows come first" (seed: u64) {
  var rng = each_rng(seed)
  crowd = draw_crowd(edit rng, :anywhere)
  view = draw_view(edit rng, crowd)
  groups = groups_in(crowd, view)
  sentences = output.sentences(print_crowd(crowd, view))
  expect sentences.size == groups.size
  for index, group in groups {
    from_left = group.members.sorted_by(sitter => (sitter.seen_column(view), sitter.at.line))
    expect group.members == from_left
    expect output.names_in(sentences[index]) == from_left.map(sitter => sitter.printed_name())
    expect sentences[index].lower_ascii().starts_with(group.place)
  }

  row_count = groups.count(group => group.is_row())
  expect groups[..row_count].map(group => group.place) == model_titles(row_count)
}

fn model_side(down: Int, across: Int) -> Text {
  sideways = if across < 0 { "to the left of" } else { "to the right of" }
  if down == 0 { return sideways }
  if across.abs() <= 1 {
    return if down < 0 { "behind" } else { "in front of" }
  }

  if down < 0 { "behind and {sideways}" } else { "in front and {sideways}" }
}

// Of two who are equally near, it's the one behind, and then the one on the sketch's left.
fn model_place(sitter: Sitter, groups: [Group], view: View) -> Text {
  nearest = groups
    .filter(group => group.is_row())
    .flat_map(row => row.members)
    .sorted_by(
      other => (
        (other.at.column - sitter.at.column).pow(2) + (2 * (other.at.line - sitter.at.line)).pow(2),
        other.at.line,
        other.at.column,
      )
    )[0]

  words = model_side(
    sitter.at.line - nearest.at.line,
    sitter.seen_column(view) - nearest.seen_column(view),
  )
  row = groups.first_where(group => group.members.has(nearest)) else panic("they're in a row")
  rank = row.members.count(other => other.seen_column(view) <= nearest.seen_column(view))
  own_place = "{row.place}, {model_ordinal(rank)} from left".trim_prefix(", ")
  name = nearest.name else return "{words} the unidentified person ({own_place})"
  namesakes = groups.sum(group => group.members.count(other => other.name == name))
  if namesakes == 1 { "{words} {name}" } else { "{words} {name} ({own_place})" }
}

test "someone between rows is placed by the nearest person in a row, as the viewer sees them" (
  seed: u64,
) {
  var rng = each_rng(seed)
  crowd = draw_crowd(edit rng, :anywhere)
  view = draw_view(edit rng, crowd)
  groups = groups_in(crowd, view)
  for group in groups.filter(group => not group.is_row()) {
    for sitter in group.members { expect group.place == model_place(sitter, groups, view) }
  }
}
