// Puts people in the order in which the caption and the key list them.
import ./geometry { Point }
import ./naming { Person }
import ./rows

// `row` is lower toward the back.
pub data Figure { person: Person, row: Int }

pub fn Figure.at(self) -> Point { @person.head.at }

// Lists the rows from back to front, each from left to right.
pub fn arrange(people: [Person]) -> List<Figure> {
  row_of = number_rows(rows.find(people.map(person => person.head.at)))
  figures = people.map(person => Figure {
    person,
    row: row_of.get(person.head.at) else panic("each head has a row"),
  })

  figures.sorted_by(figure => (figure.row, figure.at().column))
}

fn number_rows(found: [rows.Row]) -> Map<Point, Int> {
  var row_of = Map<Point, Int>()
  for number, row in found {
    for head in row { row_of[head] = number }
  }

  row_of
}
