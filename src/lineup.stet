// Puts the people in a print in the order in which the caption and the key list them.
import ./direction
import ./geometry { Point }
import ./naming { Person }
import ./rows { Row }
import ./sketch { Head }
import ./view { View }

const placeholder = "[unidentified]"

// Someone in the print, where they're `at`. `row` is lower toward the back, and is none for someone
// between rows. `tag` is their row's.
pub data Figure { person: Person, at: Point, row: Int?, tag: Text? }

// Rows come from the whole sketch, so that a crop doesn't regroup people. A held child is in none.
pub fn rows_in_sketch(heads: [Head]) -> List<Row> {
  rows.find(heads.filter(head => not head.is_held).map(head => head.at))
}

// Lists the rows from back to front, and then those between rows, each from left to right.
pub fn arrange(people: [Person], sketched_rows: [Row], view: View) -> List<Figure> {
  // Everyone inside the crop is listed once, with their own name or lack of one, and nobody else.
  claim every someone: Person {
    result.count(figure => figure.person == someone)
      == if is_inside(someone.head.at, view) {
        people.count(person => person == someone)
      } else {
        0
      }
  }

  // A row runs from the viewer's left, which is the sketch's right in a mirrored print.
  claim every j in 0..result.size {
    every i in 0..j {
      if result[i].row == result[j].row {
        is_not_right_of(result[i].person.head.at, result[j].person.head.at, view)
      }
    }
  }

  // Each figure is where the viewer sees that person.
  claim every figure in result { is_as_seen(figure, view) }

  // The rows are those that were found or stated, in the same order and with the same tags.
  claim is_in_order(result)
  claim every figure in result {
    is_numbered_by(figure.person.head.at, figure.row, rows_in_print(people, sketched_rows, view))
      and is_tagged_by(figure, rows_in_print(people, sketched_rows, view))
  }

  // The sketch's rows hold unless the print shows nobody from any of them.
  claim every figure in result { keeps_to(figure, sketched_rows, view) }

  printed_rows = rows_in_print(people, sketched_rows, view)
  row_of = number_rows(printed_rows)
  shown = people.filter(person => view.shows(person.head.at))
  figures = shown.map(person => Figure {
    person,
    at: view.project(person.head.at),
    row: row_of.get(person.head.at),
    tag: tag_of(row_of.get(person.head.at), printed_rows),
  })

  figures.sorted_by(figure => (figure.row else Int.max_value(), figure.at.column, figure.at.line))
}

pub spec fn is_inside(at: Point, view: View) -> Bool {
  at.column >= view.columns.first
    and at.line >= view.lines.first
    and not (view.columns.last is some(right) and at.column > right)
    and not (view.lines.last is some(bottom) and at.line > bottom)
}

pub spec fn is_not_right_of(a: Point, b: Point, view: View) -> Bool {
  if view.is_mirrored { a.column >= b.column } else { a.column <= b.column }
}

pub spec fn is_as_seen(figure: Figure, view: View) -> Bool {
  sketched = figure.person.head.at
  is_inside(sketched, view)
    and figure.at.line == sketched.line
    and figure.at.column == if view.is_mirrored { -sketched.column } else { sketched.column }
}

pub spec fn keeps_to(figure: Figure, sketched_rows: [Row], view: View) -> Bool {
  shows_a_row = any row in sketched_rows {
    any at in row.heads { is_inside(at, view) }
  }

  if not shows_a_row { return figure.tag is none }
  is_numbered_by(figure.person.head.at, figure.row, sketched_rows)
    and is_tagged_by(figure, sketched_rows)
}

spec fn is_numbered_by(head: Point, row: Int?, found: [Row]) -> Bool {
  if row is some(number) {
    0 <= number < found.size and found[number].heads.has(head)
  } else {
    every other in found { not other.heads.has(head) }
  }
}

spec fn is_tagged_by(figure: Figure, found: [Row]) -> Bool {
  number = figure.row else return figure.tag is none
  0 <= number < found.size and figure.tag == found[number].tag
}

pub spec fn is_in_order(figures: [Figure]) -> Bool {
  every j in 0..figures.size {
    every i in 0..j { may_precede(figures[i], figures[j]) }
  }
}

// Within a row, or among those between rows, it's left before right and then upper before lower.
pub spec fn may_precede(a: Figure, b: Figure) -> Bool {
  if a.row != b.row { return is_in_earlier_row(a, b) }
  a.at.column < b.at.column or (a.at.column == b.at.column and a.at.line <= b.at.line)
}

// Those between rows come after every row.
pub spec fn is_in_earlier_row(a: Figure, b: Figure) -> Bool {
  a.row is some(own) and not (b.row is some(other) and other <= own)
}

// If the print shows nobody from a row of the sketch, those that it does show have to make the
// rows.
fn rows_in_print(people: [Person], sketched_rows: [Row], view: View) -> List<Row> {
  if sketched_rows.any(row => row.heads.any(at => view.shows(at))) { return sketched_rows }
  rows.find(people.map(person => person.head.at).filter(at => view.shows(at)))
}

fn tag_of(row: Int?, found: [Row]) -> Text? { found[try row].tag }

fn number_rows(found: [Row]) -> Map<Point, Int> {
  claim every head: Point { is_numbered_by(head, result.get(head), found) }

  var row_of = Map<Point, Int>()
  for number, row in found {
    for head in row.heads { row_of[head] = number }
  }

  row_of
}

pub fn Figure.shown_name(self) -> Text {
  claim if @person.label is some(label) and not label.is_unknown() {
    result == label.text or result == label.text + "\u{200e}"
  } else {
    result == "[unidentified]"
  }

  direction.as_printed(@person.name() else return placeholder)
}
