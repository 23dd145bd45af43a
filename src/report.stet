// Turns the text of a sketch into all that the command prints.
import ./caption
import ./key
import ./lineup
import ./naming
import ./sections
import ./sketch

pub data Report { text: Text, queries: List<Text> }

pub fn make(typed: Str) -> Report {
  named = naming.attach(sketch.read(typed))
  parts = sections.divide(lineup.arrange(named.people))
  Report {
    text: "{caption.write(parts)}\n{key.write(parts)}",
    queries: named.queries.map(query => query.message()),
  }
}
