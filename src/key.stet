// Draws the numbered key: a plan of the print with a number for each head, and then the names.
import unicode
import ./geometry { Point }
import ./sections { Section }

data Marker { at: Point, number: Text }
data Entry { number: Text, name: Text, place: Text? }

// People are numbered in the order in which the caption lists them.
pub fn write(sections: [Section]) -> Text {
  var markers = List<Marker>(), entries = List<Entry>()
  for section in sections {
    for figure in section.figures {
      number = "{markers.size + 1}"
      markers.push(Marker { at: figure.at, number })
      entries.push(Entry { number, name: figure.shown_name(), place: section.place })
    }
  }

  "Key\n\n{plan(markers)}\n{list(entries)}"
}

// unicode.format_table would leave out the left-to-right marks.
fn list(entries: [Entry]) -> Text {
  number_width = "{entries.size}".size
  name_width = entries.map(entry => unicode.display_width(entry.name)).max() else return ""
  var text = ""
  for entry in entries {
    text.add("{entry.number.pad_start(number_width)}  ")
    if entry.place is some(place) {
      text.add("{unicode.pad_end(entry.name, name_width)}  {place}\n")
    } else {
      text.add("{entry.name}\n")
    }
  }

  text
}

fn plan(markers: [Marker]) -> Text {
  ordered = markers.sorted_by(marker => (marker.at.line, marker.at.column))
  left = markers.map(marker => marker.at.column).min() else return ""
  scale = scale_to_fit(ordered)
  var drawn = "", lines_done = ordered[0].at.line - 1
  for on_line in ordered.chunks_by(marker => marker.at.line) {
    var line = ""
    for marker in on_line {
      line.add(" ".repeat(2 + (marker.at.column - left) * scale - line.size))
      line.add(marker.number)
    }

    drawn.add("\n".repeat(on_line[0].at.line - lines_done - 1))
    drawn.add("{line}\n")
    lines_done = on_line[0].at.line
  }

  drawn
}

// The whole plan is widened until no two numbers touch, so that the rows stay lined up.
fn scale_to_fit(ordered: [Marker]) -> Int {
  var scale = 1
  for i in 1..ordered.size {
    previous = ordered[i - 1]
    if previous.at.line == ordered[i].at.line {
      room = ordered[i].at.column - previous.at.column
      scale = max(scale, (previous.number.size + 1).ceil_div(room))
    }
  }

  scale
}
