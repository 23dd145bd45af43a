// Tests of the marks that keep right-to-left names in their order, both printed and read back.
import random
import server/scenarios { CommandResult, run_command }
import ./canvas { one_letter_name }
import ./main { with_tool }
import ./output { caption_of, names_in_caption }
import ./report { draft_rows, make }
import ./sketch { Sketch, refusal }
import ./view { View }

test "names in N'Ko keep their sides" {
  expect caption_of("@ ߊߥߊ  @ ߛߌ") == ["Left to right: ߊߥߊ\u{200e}, ߛߌ\u{200e}."]
}

test "a line that opens with an Arabic tag begins with a mark, and the key has marks too"
    with scenarios {
  with_tool(() => {
    (aisha, ali, fatima, tag) = ("عائشة", "علي", "فاطمة", "وقوف")
    typed = "@ {aisha}      @ {ali}      @ {fatima}\n= {tag}: {aisha}; {ali}; {fatima}\n"
    expect run_command("", input: typed) == CommandResult {
      stdout: """
        \u{200e}{tag}\u{200e}, left to right: {aisha}\u{200e}, {ali}\u{200e}, {fatima}\u{200e}.

        Key

          1            2          3

        \u{200e}1  {aisha}\u{200e}  {tag}\u{200e}
        \u{200e}2  {ali}\u{200e}    {tag}\u{200e}
        \u{200e}3  {fatima}\u{200e}  {tag}\u{200e}

        """,
    }
  })
}

test "just the lines of the key and of --rows whose first letter is Arabic begin with a mark"
    with scenarios {
  with_tool(() => {
    (aisha, ali, fatima) = ("عائشة", "علي", "فاطمة")
    typed = """
      @ {aisha}      @ Awa

      @ {ali}        @ Ba

      @ Sy         @ {fatima}

      @ Ly         @ Bo

      """
    expect run_command("", input: typed) == CommandResult {
      stdout: """
        Back row, left to right: {aisha}\u{200e}, Awa.
        2nd row from the back, left to right: {ali}\u{200e}, Ba.
        3rd row from the back, left to right: Sy, {fatima}\u{200e}.
        Front row, left to right: Ly, Bo.

        Key

          1            2

          3            4

          5            6

          7            8

        \u{200e}1  {aisha}\u{200e}  back row
        2  Awa    back row
        \u{200e}3  {ali}\u{200e}    2nd row from the back
        4  Ba     2nd row from the back
        5  Sy     3rd row from the back
        \u{200e}6  {fatima}\u{200e}  3rd row from the back
        7  Ly     front row
        8  Bo     front row

        """,
    }

    expect run_command("--rows", input: typed) == CommandResult {
      stdout: """
        \u{200e}= {aisha}\u{200e}; Awa
        \u{200e}= {ali}\u{200e}; Ba
        = Sy; {fatima}\u{200e}
        = Ly; Bo

        """,
    }
  })
}

// `opens` is the direction that a viewer takes from the word, if it's the first in its line.
type Direction = rightward | leftward | neither

table Word     | text: Str    | has_right_to_left: Bool | opens: Direction {
  latin        | "Koné"       | false                   | :rightward
  wide         | "王"         | false                   | :rightward
  number       | "2"          | false                   | :neither
  arabic       | "عائشة"      | true                    | :leftward
  vowelled     | "ع\u{64e}لي" | true                    | :leftward
  hebrew       | "שרה"        | true                    | :leftward
  nko          | "ߛߌ"         | true                    | :leftward
  adlam        | "𞤀𞤤𞤭"        | true                    | :leftward
  bracketed    | "(2 علي)"    | true                    | :leftward
  primed       | "\u{2b9}שרה" | true                    | :leftward
  latin_first  | "Sy علي"     | true                    | :rightward
  latin_last   | "علي Sy"     | true                    | :leftward
  arabic_digit | "٢"          | true                    | :neither
  nko_digit    | "߂"          | true                    | :leftward
}

// It's as wide as the word, and is written from the left.
fn Word.stand_in(self) -> Text {
  one_letter_name(Int(self)).repeat(unicode.display_width(@text))
}

// Draws up to five stated rows, with stand-ins for their tags and names, and children on some laps.
fn draw_stand_ins(edit rng: random.Rng) -> Text {
  var drawing = "", row_lines = ""
  for row in 0..rng.between(1, 5) {
    size = rng.between(1, 4)
    for _ in 0..size { drawing.add("@ {draw_stand_in(edit rng)}".pad_end(40)) }
    drawing.add(if rng.chance(0.3) { "\n* {draw_stand_in(edit rng)}\n\n" } else { "\n\n\n" })
    tag = if rng.chance(0.5) { "{draw_stand_in(edit rng)}:" } else { "" }
    row_lines.add(
      "={tag}{List.filled_by(size, place => "{3 * row + 1}/{40 * place + 1}").join(";")}\n"
    )
  }

  drawing + row_lines
}

fn draw_stand_in(edit rng: random.Rng) -> Text { Word.all[rng.below(Word.all.size)].stand_in() }

fn with_words(text: Str, mark: Str) -> Text {
  var real = copy text
  for word in Word.all {
    real =
      real.replace(word.stand_in(), "{word.text}{if word.has_right_to_left { mark } else { "" }}")
  }

  real
}

fn opens_leftward(line: Str) -> Bool {
  for c in line.chars {
    if c is 'a'..='z' | 'A'..='Z' { return false }
    word = Word.all.first_where(word => word.stand_in().starts_with("{c}")) else continue
    if word.opens is not :neither { return word.opens is :leftward }
  }

  false
}

// With these marks, a viewer lays out each line from the left, and each name by itself.
fn marked(printed: Str) -> Text {
  printed.lines()
    .map(
      line => "{if opens_leftward(line) { "\u{200e}" } else { "" }}{with_words(line, "\u{200e}")}\n"
    )
    .join("")
}

test "names in any script are printed where others would be, with marks to keep them there" (
  seed: u64,
  is_mirrored: Bool,
) {
  var rng = random.new(seed)
  plain = draw_stand_ins(edit rng)
  typed = with_words(plain, "")
  expect make(typed, View { is_mirrored }).text == marked(make(plain, View { is_mirrored }).text)
  expect draft_rows(typed).text == marked(draft_rows(plain).text)
}

// The tests below are about marks in the sketch.

test "a right-to-left name that's pasted from a caption is read" with scenarios {
  with_tool(() => {
    (aisha, ali) = ("عائشة", "علي")
    expect run_command("", input: "@ {aisha}\u{200e}      @ {ali}\u{200e}\n") == CommandResult {
      stdout: "Left to right: {aisha}\u{200e}, {ali}\u{200e}.\n\nKey\n\n  1            2\n\n"
        + "\u{200e}1  {aisha}\u{200e}\n\u{200e}2  {ali}\u{200e}\n",
    }
  })
}

test "a name that's pasted from a caption gives the same caption" {
  name = each("Awa Traoré", "عائشة", "ߊߥߊ ߕߙߊߥߙߋ", "שרה", "علي Sy", "ꔀ")
  first = make("@ {name}", View {})
  expect make("@ {names_in_caption(first.text)[0]}", View {}) == first
}

// Each of these means something else if a character gets inside it, or in front of it.
const fragments: List<Text> = [
  "@", "Awa Sy", "Sy-Ba", "ߊߥߊ", "  ", "J. .", "\r\n", "\n# @", "\n #*",
]

type Fragment = Int where 0 <= it <= 8

fn outcome(text: Str) -> (Sketch?, Text) {
  (sketch.read(text) catch _ { none }, refusal(text))
}

test "left-to-right marks change nothing, wherever they are" (
  has_byte_order_mark: Bool,
  choices: List<Fragment>,
  seed: u64,
) {
  var rng = random.new(seed), marked = ""
  start = if has_byte_order_mark { "\u{feff}" } else { "" }
  plain = "{start}{choices.map(choice => fragments[choice]).join("")}\n@"
  for c in plain.chars { marked.add("{"\u{200e}".repeat(rng.below(3))}{c}") }
  expect outcome(marked) == outcome(plain)
}

test "every other direction mark is refused" {
  code = each(0x61c, 0x200f, 0x202a, 0x202b, 0x202c, 0x202d, 0x202e, 0x2066, 0x2067, 0x2068, 0x2069)
  mark = Char.of(u32(code)) else panic("that's a character")
  expect refusal("@ Sy{mark}")
    == "line 1, column 5: U+{code.hex(4).upper_ascii()} has no meaning in a sketch"
}
