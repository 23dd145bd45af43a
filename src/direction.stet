// Adds the invisible left-to-right marks that keep names in their order on screen.
import unicode

// Two names in Arabic or N'Ko script would swap sides on screen, unless a left-to-right mark comes
// between them.
pub fn as_printed(name: Str) -> Text {
  claim result == name or result == name + "\u{200e}"

  if name.char_list().any(c => is_right_to_left(c)) { "{name}\u{200e}" } else { name }
}

// Many viewers lay a line out from the right if its first letter is right-to-left, which would
// reverse its names. So each such line gets a mark in front.
pub fn mark_lines(text: Str) -> Text {
  var marked = ""
  for line in text.lines() {
    if line.char_list().first_where(c => sets_direction(c)) is some(first)
        and is_right_to_left(first) {
      marked.add("\u{200e}")
    }

    marked.add("{line}\n")
  }

  marked
}

// A viewer counts N'Ko and Adlam digits as letters, and passes over a few that are like accents.
fn sets_direction(c: Char) -> Bool {
  match Int(c) {
    0x7c0..=0x7c9 | 0x1e950..=0x1e959 => true
    0x2b9 | 0x2ba | 0x2c6..=0x2cf | 0x2ec | 0x374 | 0x2e2f | 0xa67f | 0xa717..=0xa71f | 0xa788 =>
      false
    else => unicode.is_letter(c)
  }
}

// These are the blocks that Unicode sets aside for right-to-left scripts.
fn is_right_to_left(c: Char) -> Bool {
  Int(c) is 0x590..=0x8ff | 0xfb1d..=0xfdff | 0xfe70..=0xfeff | 0x10800..=0x10fff
    | 0x1e800..=0x1efff
}
