// Turns the text of a sketch into all that the command prints.
import ./caption
import ./direction
import ./key
import ./laps
import ./lineup
import ./naming { Person }
import ./queries { Query }
import ./rows { Row }
import ./sections { Section }
import ./sketch { Sketch }
import ./stated
import ./view { View }

pub data Report { text: Text, queries: List<Text> }

pub type EmptyPrint {}

// What the whole sketch says, whatever the print shows. The rows are from the back.
data Survey { people: List<Person>, rows: List<Row>, queries: List<Query> }

// Names are attached before the crop, so that cutting off one of two heads can't settle a tie.
pub fn make(typed: Str, view: View) -> Report {
  whole = survey(sketch.read(typed))
  parts = lay_out(whole.people, whole.rows, view)
  if parts.is_empty() { fail EmptyPrint {} }
  Report.of("{caption.write(parts)}\n{key.write(parts)}", whole.queries)
}

// Returns the sketch's rows as row lines, in place of the caption and the key.
pub fn draft_rows(typed: Str) -> Report {
  whole = survey(sketch.read(typed))
  Report.of(stated.write(whole.rows, whole.people), whole.queries)
}

fn Report.of(text: Str, doubts: [Query]) -> Report {
  Report { text: direction.mark_lines(text), queries: doubts.map(query => query.message()) }
}

fn survey(drawn: Sketch) -> Survey {
  // Row lines never name a head, or settle a doubtful name.
  claim if succeeds { result.people == naming.attach(drawn).people }

  // With any row line, the rows are just those stated, in that order, and nobody is in two.
  claim if succeeds and drawn.row_lines.size > 0 {
    result.rows.size == drawn.row_lines.size and every j, row in result.rows {
      stated.are_listed_by(row.heads, drawn.row_lines[j], result.people)
        and row.tag == drawn.row_lines[j].tag
        and every i in 0..j {
          every head in row.heads { not result.rows[i].heads.has(head) }
        }
    }
  }

  named = naming.attach(drawn)
  (sketched_rows, about_rows) = if drawn.row_lines.is_empty() {
    found = lineup.rows_in_sketch(drawn.heads)
    (found, laps.list_queries(drawn.heads, found))
  } else {
    listed = stated.resolve(drawn.row_lines, named.people, named.queries)
    (listed, stated.list_queries(drawn.heads, listed, drawn.row_lines))
  }

  Survey { people: named.people, rows: sketched_rows, queries: named.queries + about_rows }
}

// Returns what the caption and the key have to say, before it's put into words.
fn lay_out(people: [Person], sketched_rows: [Row], view: View) -> List<Section> {
  // Everyone inside the crop is listed once, with their own name or lack of one, and nobody else.
  claim every someone: Person {
    sections.everyone_in(result).count(figure => figure.person == someone)
      == if lineup.is_inside(someone.head.at, view) {
        people.count(person => person == someone)
      } else {
        0
      }
  }

  claim every section in result {
    every figure in section.figures { lineup.is_as_seen(figure, view) }
  }

  // Each sentence runs from the viewer's left, which is the sketch's right in a mirrored print.
  claim every section in result {
    every j in 0..section.figures.size {
      every i in 0..j {
        lineup.is_not_right_of(
          section.figures[i].person.head.at,
          section.figures[j].person.head.at,
          view,
        )
      }
    }
  }

  // Everyone keeps their row and its tag, and nobody joins a row, unless all of them are cropped
  // away.
  claim every section in result {
    every figure in section.figures {
      lineup.keeps_to(figure, sketched_rows, view) and figure.row == section.figures[0].row
    }
  }

  claim sections.are_from_the_back(result) and sections.are_titled(result)

  // Someone between rows is placed by the nearest person in a row of the print.
  claim every section in result { sections.is_placed(section, sections.everyone_in(result)) }

  figures = lineup.arrange(people, sketched_rows, view)
  parts = sections.divide(figures)
  proof sections.same_people(parts, figures)
  prove every section in parts { sections.is_placed(section, sections.everyone_in(parts)) } by {
    sections.placed_in_any_order(section, figures, sections.everyone_in(parts))
  }

  parts
}
