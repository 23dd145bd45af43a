// Tests of which head a name on a row line fits, beginning with the key that's compared.
import random
import server/scenarios { CommandResult, run_command }
import ./main { refused, with_tool }
import ./output { caption_of }
import ./report
import ./stated { refusal }
import ./view { View }

test "capitals and accents don't count, however they're encoded" {
  (one, other) = each(
    ("Sékou Traoré", "Sekou Traore"),
    ("Sékou Traoré", "Se\u{301}kou TRAORÉ"),
    ("Hawa Keïta", "hawa keita"),
    ("François Muñoz", "FRANCOIS MUNOZ"),
    ("Néné", "Nènè"),
    ("Nguyễn", "nguyen"),
    ("Ɛɔ Ɲɛ Ŋɔ", "ɛƆ ɲƐ\u{300} ŋɔ\u{301}"),
    ("Νίκος", "ΝΙΚΟΣ"),
    ("Strauß", "STRAUSS"),
    ("İpek", "ipek"),
  )
  expect key(one) == key(other)
}

test "other letters, other marks and punctuation do count" {
  (one, other) = each(
    ("ɛ", "e"),
    ("ɔ", "o"),
    ("ɲ", "n"),
    ("ŋ", "n"),
    ("ɲ", "ñ"),
    ("ɲ", "ŋ"),
    ("Søren", "Soren"),
    ("Işık", "Isik"),
    ("Mª", "Ma"),
    ("علي", "ع\u{64e}لي"),
    ("آمنة", "امنة"),
    ("ߛߌ", "ߛߌ\u{7eb}"),
    ("Sy", "Sy\u{1dc4}"),
    ("Marie-Ange", "Marie Ange"),
    ("N'Diaye", "N’Diaye"),
    ("Ba Jr.", "Ba Jr"),
    ("Awa Sy", "AwaSy"),
    ("Awa Sy", "Awa"),
  )
  expect key(one) != key(other)
}

test "other marks may be encoded another way too" {
  expect key("\u{622}") == key("\u{627}\u{653}")
  between = each("", "\u{301}", "\u{34f}")
  expect key("ل\u{651}{between}\u{64e}") == key("ل\u{64e}\u{651}")
}

test "of all characters, just those from U+0300 to U+036F are left out" {
  for code in 0..0x20000 {
    c = Char.of(u32(code)) else continue
    expect (key("a{c}") == "a") == (0x300 <= code <= 0x36f)
  }
}

// The capital of ı is I, which Unicode pairs with i.
test "every letter fits its capital and its small form, but for the Turkish ı" {
  for code in 0..0x20000 {
    c = Char.of(u32(code)) else continue
    if not unicode.is_letter(c) or c == 'ı' { continue }
    expect key("{unicode.upper_char(c)}") == key("{c}")
    expect key("{unicode.lower_char(c)}") == key("{c}")
  }
}

// The tests below type names on row lines.

const namesakes = "@ Ba      @ BA      @ Sy      * Sy      @ ?      @ Koné"

test "a name may differ in capitals and accents, and is printed as it's drawn" {
  name = each("Koné", "Kone", "Kone\u{301}", "KÒNÈ")
  expect caption_of("{namesakes}\n= {name}")[0] == "Pictured: Koné."
  expect caption_of("@ kone\u{301}\n= {name}") == ["Pictured: kone\u{301}."]
}

test "the rest of a name has to match" {
  name = each("Kon", "Kɔné", "Koné.", "\u{301}", "?", "[unidentified]", "1 / 1", "1/1/1", "Ba, BA")
  expect refusal("{namesakes}\n= {name}")
    == "line 2: \"{name}\" is no head's name. Spell it as in the drawing, or give a place as "
      + "line/column"
}

test "a name that fits several heads is refused, even if it's exactly the name of one" {
  name = each("Ba", "BA", "ba", "Bâ", "Sy")
  expect refusal("{namesakes}\n= {name}")
    == "line 2: \"{name}\" is the name of several heads. Give a place as line/column"
}

test "names on row lines needn't have their capitals or accents, and tags keep theirs"
    with scenarios {
  with_tool(() => {
    typed = """
      @ Sékou Traoré                          @ Aïssata Cissé
                          @ François

      @ Hawa Keïta        @ Ɲɛlɛ Jara         @ KONE
      * Bébé
      = DEBOUT: sekou traore; Francois; Aissata CISSÉ
      = aînées: hawa keita; ɲɛlɛ jara; Koné

      """
    expect run_command("", input: typed) == CommandResult {
      stdout: """
        Back row, DEBOUT, left to right: Sékou Traoré, François, Aïssata Cissé.
        Front row, aînées, left to right: Hawa Keïta, Ɲɛlɛ Jara, KONE.
        In front of Hawa Keïta: Bébé.

        Key

          1                                       3
                              2

          4                   5                   6
          7

        1  Sékou Traoré   back row, DEBOUT
        2  François       back row, DEBOUT
        3  Aïssata Cissé  back row, DEBOUT
        4  Hawa Keïta     front row, aînées
        5  Ɲɛlɛ Jara      front row, aînées
        6  KONE           front row, aînées
        7  Bébé           in front of Hawa Keïta

        """,
    }

    expect run_command("--rows", input: typed) == CommandResult {
      stdout: "= DEBOUT: Sékou Traoré; François; Aïssata Cissé\n"
        + "= aînées: Hawa Keïta; Ɲɛlɛ Jara; KONE\n",
    }
  })
}

test "an accent on a row line may be typed after its letter" with scenarios {
  with_tool(() => {
    typed = "@ Keïta      @ Néné      @\n= Kei\u{308}ta; Ne\u{300}ne\u{300}; 1/26\n"
    expect run_command("--mirror", input: typed) == CommandResult {
      stdout: """
        Left to right: [unidentified], Néné, Keïta.

        Key

          1           2            3

        1  [unidentified]
        2  Néné
        3  Keïta

        """,
    }
  })
}

test "a name that's refused is quoted as it was typed" with scenarios {
  with_tool(() => {
    for (drawn, typed) in [
      ("Ɲɛlɛ", "Nele"),
      ("Marie-Ange", "marie ange"),
      ("علي", "ع\u{64e}لي"),
      ("Néné", "NE\u{301}"),
    ] {
      expect run_command("", input: "@ {drawn}      @ Awa\n= awa; {typed}\n") == refused(
        "line 2: \"{typed}\" is no head's name. Spell it as in the drawing, or give a place as "
          + "line/column"
      )
    }

    expect run_command("", input: "@ Néné      @ Awa\n= Néné; Awa; NENE\n")
      == refused("line 2: \"NENE\" is a head that's already listed")
    expect run_command("", input: "@ Ba      @ Awa     @ Ba\n= awa; ba; 1/21\n")
      == refused("line 2: \"ba\" is the name of several heads. Give a place as line/column")
  })
}

// The spellings in one list all fit each other, and none in another list.
const letters: List<List<Text>> = [
  ["e", "E", "é", "È", "e\u{301}", "E\u{302}\u{323}"],
  ["ɛ", "Ɛ", "ɛ\u{300}"],
  ["n", "N", "ñ", "N\u{303}"],
  ["ɲ", "Ɲ"],
  ["ߛ"],
  ["ߛ\u{7eb}"],
]

// A name is given as positions in `letters`.
fn spell(edit rng: random.Rng, name: [Int]) -> Text {
  var text = ""
  for letter in name { text.add(letters[letter][rng.below(letters[letter].size)]) }
  text
}

test "however a name is spelled, its row line does what its head's place would, unless it's shared" (
  seed: u64,
) {
  var rng = random.new(seed), names = List<List<Int>>(), drawing = ""
  for _ in 0..rng.between(1, 8) {
    var name = List<Int>()
    for _ in 0..rng.between(1, 2) { name.push(rng.below(letters.size)) }
    drawing.add("@ {spell(edit rng, name)}\n\n\n")
    names.push(name)
  }

  var by_name = copy drawing, by_place = copy drawing
  for index, name in names {
    typed = spell(edit rng, name)
    place = "{3 * index + 1}/1"
    is_shared = names.count(other => other == name) > 1
    if is_shared {
      expect refusal("{drawing}= {typed}")
        == "line {3 * names.size + 1}: \"{typed}\" is the name of "
          + "several heads. Give a place as line/column"
    }

    by_name.add("= {if is_shared { place } else { typed }}\n")
    by_place.add("= {place}\n")
  }

  view = View { is_mirrored: rng.chance(0.5) }
  expect report.make(by_name, view) == report.make(by_place, view)
  draft = report.draft_rows(by_name)
  expect draft == report.draft_rows(by_place)
  expect report.make(drawing + draft.text, view) == report.make(by_place, view)
}

// The tests below are about a name that the drawing leaves in doubt.

test "a row line doesn't settle a doubtful name" {
  expect refusal("@ Awa @\n= Awa; 1/7").starts_with("line 2: \"Awa\" is in doubt")
  expect refusal("Sy @ Ba\n= Sy").starts_with("line 2: \"Sy\" is in doubt")
  made = report.make("@ Awa @\n= 1/1; 1/7", View {})
  expect made == report.make("@ Awa @", View {}) and made.queries.size == 1
}

test "? is nobody's name on a row line, even if one is queried" {
  expect refusal("@ ? @\n= ?").starts_with("line 2: \"?\" is no head's name")
}

test "a name on a row line that's in doubt is refused with its query" with scenarios {
  with_tool(() => {
    for name in ["Sékou Traoré", "sekou traore"] {
      typed = "@ Sékou Traoré      @ Awa\n          @ Néné\n= {name}; Awa\n= Néné\n"
      expect run_command("", input: typed) == refused(
        "line 3: \"{name}\" is in doubt: \"Sékou Traoré\" (line 1, column 3) is equally close to "
          + "the heads at line 1, column 1 and at line 2, column 11. Which is it?"
      )
    }
  })
}

// Each of these is drawn by itself, and puts the name that's typed for X in doubt in its own way.
const doubts: List<Text> = [
  "@ X @",
  "X",
  "X\n|\n|",
  "  X\n  |\n@   @",
  "@--X--@",
  "X @ Sy",
  "? @ X",
]

// `place` is a name's line and column, as a query quotes them.
data Doubted { letter: Int, place: Text }

test "a name that fits no head is refused with the first query about it, if there's one" (
  seed: u64,
) {
  var rng = random.new(seed), drawing = "@ {letters[0][0]}\n\n\n\n", doubted = List<Doubted>()
  for _ in 0..rng.below(8) {
    letter = rng.below(letters.size)
    for line in doubts[rng.below(doubts.size)].lines() {
      if line.find('X') is some(column) {
        doubted.push(Doubted {
          letter,
          place: "(line {drawing.lines().size + 1}, column {column + 1})",
        })
      }

      drawing.add("{line.replace("X", spell(edit rng, [letter]))}\n")
    }

    drawing.add("\n\n\n")
  }

  // The first letter is a head's name, which a row line may use whatever else is in doubt.
  expect refusal("{drawing}= {spell(edit rng, [0])}") == "accepted"

  queries = report.make(drawing, View {}).queries
  for letter in 1..letters.size {
    typed = spell(edit rng, [letter])
    reason = if doubted.first_where(name => name.letter == letter) is some(first) {
      query = queries.first_where(query => query.contains(first.place)) else panic("it's queried")
      "is in doubt: {query}"
    } else {
      "is no head's name. Spell it as in the drawing, or give a place as line/column"
    }

    expect refusal("{drawing}= {typed}") == "line {drawing.lines().size + 1}: \"{typed}\" {reason}"
  }
}
