// Works out who is in the rows that a sketch's row lines state, and writes rows as row lines.
import ./geometry { Point }
import ./lineup { TaggedRow }
import ./naming { Person }
import ./sketch { Entry, Head, RowLine }

// `line` is the row line's number. The heads are in the order in which they were typed.
pub data StatedRow { line: Int, tag: Text?, heads: List<Point> }

pub data BadEntry { line: Int, text: Text, fault: Fault }

pub table Fault | words: Str {
  empty_place   | "is a place with no head"
  unknown_name  | "is no head's name. Spell it as in the drawing, or give a place as line/column"
  shared_name   | "is the name of several heads. Give a place as line/column"
  held          | "is marked *, so it can't be in a row"
  listed_twice  | "is a head that's already listed"
}

pub fn BadEntry.message(self) -> Text { "line {@line}: \"{@text}\" {@fault.words}" }

// Everyone in the sketch, by each way in which a row line can refer to them.
type Directory { by_place: Map<Point, List<Person>>, by_name: Map<Text?, List<Person>> }

// `people` already have their names, so a row line can't name a head or settle a doubt.
pub fn resolve(row_lines: [RowLine], people: [Person]) -> List<StatedRow> {
  directory = Directory.of(people)
  var stated = List<StatedRow>(), listed = Set<Point>()
  for row_line in row_lines {
    line = row_line.line
    var heads = List<Point>()
    for entry in row_line.entries {
      head = sole_head(entry, directory.look_up(entry)) catch fault {
        fail BadEntry { line, text: entry.text, fault }
      }

      if not listed.add(head) {
        fail BadEntry { line, text: entry.text, fault: :listed_twice }
      }

      heads.push(head)
    }

    stated.push(StatedRow { line, tag: row_line.tag, heads })
  }

  stated
}

fn sole_head(entry: Entry, matches: [Person]) -> Point {
  match matches {
    [] => fail if entry.place is none { Fault.unknown_name } else { Fault.empty_place }
    [person] => if person.head.is_held { fail Fault.held } else { person.head.at }
    else => fail Fault.shared_name
  }
}

fn Directory.of(people: [Person]) -> Directory {
  Directory {
    by_place: people.group_by(person => person.head.at),
    by_name: people.group_by(person => name_of(person)),
  }
}

fn name_of(person: Person) -> Text? { person.name() }

fn Directory.look_up(self, entry: Entry) -> List<Person> {
  if entry.place is some(at) { @by_place.get(at) else [] } else { @by_name.get(entry.text) else [] }
}

pub fn queries(heads: [Head], stated: [StatedRow]) -> List<Text> {
  about_heads = find_unlisted(heads, stated).map(
    head => "the head at {head.at.describe()} is in no stated row. Add it to one, or mark it *."
  )
  about_order = find_out_of_order(stated).map(
    index => "the row on line {stated[index].line} is drawn behind the one on line "
      + "{stated[index - 1].line}. State rows from the back."
  )

  about_heads + about_order
}

fn find_unlisted(heads: [Head], stated: [StatedRow]) -> List<Head> {
  listed = Set.of(stated.flat_map(row => row.heads))
  heads.filter(head => not head.is_held and not listed.has(head.at))
}

// Returns the position of each row that's drawn behind the one that's stated just before it.
fn find_out_of_order(stated: [StatedRow]) -> List<Int> {
  var found = List<Int>()
  for index in 1..stated.size {
    if is_drawn_behind(stated[index], stated[index - 1]) { found.push(index) }
  }

  found
}

fn is_drawn_behind(row: StatedRow, other: StatedRow) -> Bool {
  (top, bottom) = row.extent()
  (other_top, other_bottom) = other.extent()
  top < other_top and bottom < other_bottom
}

// Returns the lines of the row's top and bottom heads.
fn StatedRow.extent(self) -> (Int, Int) {
  lines = @heads.map(head => head.line)
  (some(top), some(bottom)) = (lines.min(), lines.max()) else panic("a row has someone in it")
  (top, bottom)
}

// Returns a row line for each row, with its people in the caption's order.
pub fn write(sketched_rows: [TaggedRow], people: [Person]) -> Text {
  directory = Directory.of(people)
  var text = ""
  for row in sketched_rows {
    tag = if row.tag is some(words) { "{lineup.as_printed(words)}: " } else { "" }
    from_left = row.heads.sorted_by(head => (head.column, head.line))
    text.add("= {tag}{from_left.map(head => directory.entry_for(head)).join("; ")}\n")
  }

  text
}

fn Directory.entry_for(self, head: Point) -> Text {
  some([person]) = @by_place.get(head) else panic("a row is made of the sketch's heads")
  if person.name() is some(name) and @by_name.get(name_of(person)) is some([_]) {
    lineup.as_printed(name)
  } else {
    "{head.line}/{head.column}"
  }
}
