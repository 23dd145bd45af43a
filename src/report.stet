// Turns the text of a sketch into all that the command prints.
import ./caption
import ./key
import ./lineup
import ./naming
import ./sections
import ./sketch
import ./view { View }

pub data Report { text: Text, queries: List<Text> }

pub type EmptyPrint {}

// Names are attached before the crop, so that cutting off one of two heads can't settle a tie.
pub fn make(typed: Str, view: View) -> Report {
  named = naming.attach(sketch.read(typed))
  figures = lineup.arrange(named.people, view)
  if figures.is_empty() { fail EmptyPrint {} }
  parts = sections.divide(figures)
  Report {
    text: "{caption.write(parts)}\n{key.write(parts)}",
    queries: named.queries.map(query => query.message()),
  }
}
