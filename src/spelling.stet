// Reduces a name to what has to match on a row line.
import unicode

// Two names have the same key if they differ only in capitals and accents. It's never printed.
// Descriptions go by a stricter key on purpose, which is `sections.namesake_key`.
pub fn key(name: Str) -> Text {
  // Accents go before capitals, since U+0345 would fold to a letter.
  bare = Text.from_chars(unicode.nfd(name).char_list().filter(c => not is_accent(c)))

  // The marks that are left may need sorting again, if U+034F was keeping them apart.
  unicode.nfd(unicode.fold_full(bare))
}

fn is_accent(c: Char) -> Bool { c is '\u{300}'..='\u{36f}' }
