// Helpers that read the printed caption and key back. Those that pick out names expect each to be
// one word.
import ./report
import ./view { View }

// `place` is empty in a print's only row.
pub data Entry { number: Text, name: Text, place: Text }

pub fn sentences(printed: Str) -> List<Text> {
  printed.cut_text("\n\n").0.lines().map(line => "{line}")
}

pub fn caption_of(typed: Str, view: View = View {}) -> List<Text> {
  sentences(report.make(typed, view).text)
}

// Returns all that follows the caption, from the key's title on.
pub fn key_in(printed: Str) -> Text {
  printed.cut_text("\n\n").1 else panic("a blank line ends the caption")
}

pub fn names_in(sentence: Str) -> List<Text> {
  list = sentence.cut_text(": ").1 else panic("each sentence has a list")
  list.trim_suffix(".").split_text(", ").map(name => "{name}")
}

pub fn names_in_caption(printed: Str) -> List<Text> {
  sentences(printed).flat_map(sentence => names_in(sentence))
}

pub fn entries_in_key(printed: Str) -> List<Entry> {
  lines = printed.lines()
  blank = lines.find_last_where(line => line.is_empty()) else panic("a blank line comes first")
  lines[blank + 1..].map(line => {
    words = line.words().list()
    Entry { number: words[0], name: words[1], place: words[2..].join(" ") }
  })
}

pub fn lines_in_plan(printed: Str) -> List<Text> {
  lines = printed.lines()
  start = lines.find("Key") else panic("the key has a title")
  end = lines.find_last_where(line => line.is_empty()) else panic("a blank line ends the plan")
  lines[start + 2..end].map(line => "{line}")
}

// Returns the numbers in the key's plan, in reading order.
pub fn numbers_in_plan(printed: Str) -> List<Text> {
  lines_in_plan(printed).flat_map(line => line.words().map(word => "{word}"))
}
