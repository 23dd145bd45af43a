// Adds the invisible left-to-right marks that keep names in their order on screen.
import unicode

// Two names in Arabic or N'Ko script would swap sides on screen, unless a left-to-right mark comes
// between them.
pub fn as_printed(name: Str) -> Text {
  claim result == name or result == name + "\u{200e}"

  if name.char_list().any(c => is_right_to_left(c)) { "{name}\u{200e}" } else { name }
}

// Many viewers lay a line out from the right if its first letter is right-to-left, which would
// reverse its names. So each such line gets a mark in front.
pub fn mark_lines(text: Str) -> Text {
  var marked = ""
  for line in text.lines() {
    if line.char_list().first_where(c => sets_direction(c)) is some(first)
        and is_right_to_left(first) {
      marked.add("\u{200e}")
    }

    marked.add("{line}\n")
  }

  marked
}

// A viewer goes by a line's first character whose Bidi_Class is L, R or AL (Unicode's UAX #9, rule
// P2). The unicode package doesn't have that property, so this takes any letter, with the
// exceptions among letters and digits that are in UnicodeData.txt, as of Unicode 14.
fn sets_direction(c: Char) -> Bool {
  match Int(c) {
    // These are the digits of class R, which are those of N'Ko and Adlam.
    0x7c0..=0x7c9 | 0x1e950..=0x1e959 => true

    // These are the letters of class ON, which have no direction. All are modifier letters, such as
    // primes, free-standing accents and tone marks.
    0x2b9 | 0x2ba | 0x2c6..=0x2cf | 0x2ec | 0x374 | 0x2e2f | 0xa67f | 0xa717..=0xa71f | 0xa788 =>
      false
    else => unicode.is_letter(c)
  }
}

// These are the blocks that Unicode sets aside for right-to-left scripts.
fn is_right_to_left(c: Char) -> Bool {
  Int(c) is 0x590..=0x8ff | 0xfb1d..=0xfdff | 0xfe70..=0xfeff | 0x10800..=0x10fff
    | 0x1e800..=0x1efff
}
