// Words the caption.
import unicode
import ./sections { Section }

// Returns a sentence for each section, one to a line.
pub fn write(sections: [Section]) -> Text { sections.map(section => sentence(section)).join("") }

fn sentence(section: Section) -> Text {
  var parts = List<Text>()
  if section.place is some(place) { parts.push(place) }
  if section.figures.size > 1 { parts.push(order(section)) }
  opening = if parts.is_empty() { "pictured" } else { parts.join(", ") }

  // A comma inside a name would read as one more person, and shift the names after it.
  names = section.figures.map(figure => figure.shown_name())
  list = names.join(if names.any(name => name.has(',')) { "; " } else { ", " })
  "{capitalized(opening)}: {list.trim_suffix(".")}.\n"
}

// A tag may be in any script, and may begin with a quote or a bracket.
fn capitalized(opening: Str) -> Text {
  (marks, words) =
    unicode.split_prefix_where(opening, c => not (unicode.is_letter(c) or unicode.is_digit(c)))
  first = words.char_list().first() else panic("an opening has a letter or a digit")
  "{marks}{unicode.title_char(first)}{words[first.utf8_size()..]}"
}

// People between rows can be one above another.
fn order(section: Section) -> Str {
  columns = Set.of(section.figures.map(figure => figure.at.column))
  if columns.size == section.figures.size { return "left to right" }
  if columns.size == 1 { "top to bottom" } else { "left to right, upper before lower" }
}
