test "capitals and accents don't count, however they're encoded" {
  (one, other) = each(
    ("Sékou Traoré", "Sekou Traore"),
    ("Sékou Traoré", "Se\u{301}kou TRAORÉ"),
    ("Hawa Keïta", "hawa keita"),
    ("François Muñoz", "FRANCOIS MUNOZ"),
    ("Néné", "Nènè"),
    ("Nguyễn", "nguyen"),
    ("Ɛɔ Ɲɛ Ŋɔ", "ɛƆ ɲƐ\u{300} ŋɔ\u{301}"),
    ("Νίκος", "ΝΙΚΟΣ"),
    ("Strauß", "STRAUSS"),
    ("İpek", "ipek"),
  )
  expect key(one) == key(other)
}

test "other letters, other marks and punctuation do count" {
  (one, other) = each(
    ("ɛ", "e"),
    ("ɔ", "o"),
    ("ɲ", "n"),
    ("ŋ", "n"),
    ("ɲ", "ñ"),
    ("ɲ", "ŋ"),
    ("Søren", "Soren"),
    ("Işık", "Isik"),
    ("Mª", "Ma"),
    ("علي", "ع\u{64e}لي"),
    ("آمنة", "امنة"),
    ("ߛߌ", "ߛߌ\u{7eb}"),
    ("Sy", "Sy\u{1dc4}"),
    ("Marie-Ange", "Marie Ange"),
    ("N'Diaye", "N’Diaye"),
    ("Ba Jr.", "Ba Jr"),
    ("Awa Sy", "AwaSy"),
    ("Awa Sy", "Awa"),
  )
  expect key(one) != key(other)
}

test "other marks may be encoded another way too" {
  expect key("\u{622}") == key("\u{627}\u{653}")
  between = each("", "\u{301}", "\u{34f}")
  expect key("ل\u{651}{between}\u{64e}") == key("ل\u{64e}\u{651}")
}

test "of all characters, just those from U+0300 to U+036F are left out" {
  for code in 0..0x20000 {
    c = Char.of(u32(code)) else continue
    expect (key("a{c}") == "a") == (0x300 <= code <= 0x36f)
  }
}

// The capital of ı is I, which Unicode pairs with i.
test "every letter fits its capital and its small form, but for the Turkish ı" {
  for code in 0..0x20000 {
    c = Char.of(u32(code)) else continue
    if not unicode.is_letter(c) or c == 'ı' { continue }
    expect key("{unicode.upper_char(c)}") == key("{c}")
    expect key("{unicode.lower_char(c)}") == key("{c}")
  }
}
