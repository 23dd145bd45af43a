import server/scenarios { CommandResult, run_command }
import ./main { refused, with_tool }
import ./report { make }
import ./sketch { Piece, at, marks_in, read, refusal }
import ./view { View }

fn names(text: Str) -> List<Text> { read(text).labels.map(label => label.text) }

test "heads and names are found where they're typed" {
  expect read(" @ Awa\n\n   *") == Sketch {
    heads: [Head { at: at(1, 2) }, Head { at: at(3, 4), is_held: true }],
    labels: [Label { text: "Awa", at: at(1, 4), width: 3 }],
  }
}

test "columns are counted as they look, and not in bytes" {
  expect read(each("Keïta @", "Kei\u{308}ta @", "王小a @")).heads == [Head { at: at(1, 7) }]
}

test "every mark is one head, whatever it touches" (pieces: List<Piece>) {
  text = "@" + pieces.map(piece => piece.text).join("")
  expect read(text).heads == marks_in(text)
}

test "what can't be read for sure is refused, with its place" {
  expect refusal(each("", "O Awa")) == "the sketch has no heads. Mark each one with @"
  expect refusal("@\tAwa") == "line 1, column 2: a tab has no fixed width. Use spaces"
  expect refusal("\n@ > Awa") == "line 2, column 3: \">\" has no meaning in a sketch"
  expect refusal("@ A\u{1b}") == "line 1, column 4: U+001B has no meaning in a sketch"
  expect refusal("@ \u{1160}").contains("isn't a name")  // This letter takes no space.
  expect refusal("@ ...") == "line 1, column 3: \"...\" isn't a name. Write ? if it's unknown"
  expect refusal(each("@ . .", "?...@")).contains("isn't a name")
}

// The tests below are about where a name ends.

test "a name has single spaces and hyphens, and ends at two spaces or a head" {
  expect names("@ Marie-Ange N'Diaye  J.-P. Koné@Ɲɛlɛ (2) @ ?")
    == ["Marie-Ange N'Diaye", "J.-P. Koné", "Ɲɛlɛ (2)", "?"]
  expect names("@ Awa\u{a0}Sy") == ["Awa Sy"]
}

test "a hyphen that isn't between letters is part of a leader line" {
  expect names("Sy-@-Awa--Ba - Ly") == ["Sy", "Awa", "Ba", "Ly"]
  expect read("Jean-Paul-@").strokes == [Stroke { at: at(1, 10), shape: :level }]
}

const words: List<Text> = ["Sy", "Traoré", "N'Diaye", "Ouédraogo-Coulibaly", "J.", "2", "(aîné)"]
const dividers: List<Text> = ["  ", "@", " * ", "--", " - ", "|", "\n"]

type Choice = Int where 0 <= it <= 6

test "every name is read whole, however long it is and whatever ends it" (
  choices: List<(Choice, List<Choice>, Choice)>,
) {
  var text = "@", expected = List<Text>()
  for (first, others, divider) in choices {
    name = ([first] + others).map(choice => words[choice]).join(" ")
    expected.push(name)
    text.add(name + dividers[divider])
  }

  expect names(text) == expected
  expect read(text).labels.all(label => not label.is_unknown())
}

// The tests below are about names that are unknown, or partly known.

test "question marks alone stand for an unknown name" {
  expect read("@ ?  ? ?  ?-?  Awa ?").labels.map(label => label.is_unknown())
    == [true, true, true, false]
}

test "a name that's partly known is printed" with scenarios {
  with_tool(() => {
    expect run_command("", input: "@ ? Traoré     @ Awa ?     @ ?\n") == CommandResult {
      stdout: """
        Left to right: ? Traoré, Awa ?, [unidentified].

        Key

          1              2           3

        1  ? Traoré
        2  Awa ?
        3  [unidentified]

        """,
    }
  })
}

table Doubt | before: Str | after: Str {
  touching  | "?"         | "?"
  spaced    | "? "        | " ?"
  hyphen    | "?-"        | "-?"
}

const known_parts: List<Text> = ["x", "Traoré", "2", "é", "߂", "王", "(Sy)", "unknown"]

test "one letter or digit keeps a name, whatever question marks are around it" (
  before: List<Doubt>,
  after: List<Doubt>,
) {
  start = before.map(doubt => doubt.before).join("")
  end = after.map(doubt => doubt.after).join("")
  for middle in known_parts + ["?"] {
    name = "{start}{middle}{end}"
    shown = if middle == "?" { "[unidentified]" } else { name }
    printed = make("@ {name}", View {}).text.replace("\u{200e}", "")
    expect printed == "Pictured: {shown}.\n\nKey\n\n  1\n\n1  {shown}\n"
  }
}

// The tests below are about dots, which someone may type for a leader.

test "a dotted leader is refused, but initials and harmless notes aren't" with scenarios {
  with_tool(() => {
    expect run_command("", input: "Awa.....@       @ Ba\n")
      == refused("line 1, column 1: \"Awa.....\" has a run of dots. Draw a leader with -")
    expect run_command("", input: "# Sitting @ noon\n  #2 of 3\n@ J. P. Koné     @ Ba Jr.\n")
      == CommandResult {
        stdout: """
          Left to right: J. P. Koné, Ba Jr.

          Key

            1                2

          1  J. P. Koné
          2  Ba Jr.

          """,
      }
  })
}

table Joint | text: Str {
  touching  | ""
  spaced    | " "
  no_break  | "\u{a0}"
  hyphen    | "-"
}

table Part | text: Str {
  dot      | "."
  initial  | "J."
  surname  | "Koné"
}

type Parts = List<(Part, Joint)> where it.size <= 4

test "a name is refused just if it has two dots that touch or are a space apart, anywhere in it" (
  before: Parts,
  after: Parts,
) {
  parts = before + [(Part.surname, Joint.touching)] + after
  var name = "", has_run = false
  for index, (part, joint) in parts {
    if index > 0 {
      name.add(joint.text)
      if part is :dot and joint is not :hyphen and parts[index - 1].0 is :dot | :initial {
        has_run = true
      }
    }

    name.add(part.text)
  }

  text = "@\n @{name}@"
  shown = name.replace("\u{a0}", " ")
  if has_run {
    expect refusal(text) == "line 2, column 3: \"{shown}\" has a run of dots. Draw a leader with -"
  } else {
    expect names(text) == [shown]
  }
}
