// A helper that types a sketch one character at a time, in any order.
import ./geometry { Point }

pub data Canvas { cells: Map<Point, Char> = Map() }

pub fn Canvas.write(edit self, at: Point, word: Str) {
  for offset, c in word.char_list() { @cells[at.moved(0, offset)] = c }
}

pub fn Canvas.typed(self) -> Text {
  var lines = List<List<Char>>()
  for at, c in @cells {
    lines.grow_to(at.line, [])
    lines[at.line - 1].grow_to(at.column, ' ')
    lines[at.line - 1][at.column - 1] = c
  }

  lines.map(line => line.map(c => "{c}").join("")).join("\n")
}

// A name that's one column wide, has no upper case, and is in no other word of the output.
pub fn one_letter_name(number: Int) -> Text {
  require 0 <= number < 268

  "{Char.of(u32(0xa500 + number)) else panic("that's a syllable of the Vai script")}"
}
