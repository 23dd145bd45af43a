// Works out who is in the rows that a sketch's row lines state, and writes rows as row lines.
import ./direction
import ./geometry { Point }
import ./naming { Person }
import ./queries { Query }
import ./rows { Row }
import ./sketch { Entry, Head, RowLine }
import ./spelling

pub data BadEntry { line: Int, text: Text, fault: Fault }

pub type Fault = empty_place | unknown_name | in_doubt(Query) | shared_name | held | listed_twice

pub fn BadEntry.message(self) -> Text {
  words: Text = match @fault {
    :empty_place => "is a place with no head"
    :unknown_name => "is no head's name. Spell it as in the drawing, or give a place as line/column"
    :in_doubt(query) => "is in doubt: {query.message()}"
    :shared_name => "is the name of several heads. Give a place as line/column"
    :held => "is marked *, so it can't be in a row"
    :listed_twice => "is a head that's already listed"
  }

  "line {@line}: \"{@text}\" {words}"
}

// Everyone in the sketch, by each way in which a row line can refer to them.
type Directory { by_place: Map<Point, List<Person>>, by_key: Map<Text?, List<Person>> }

// Returns a row for each row line, with its heads in the order typed. `people` already have their
// names, so a row line can't name a head or settle a doubt. `doubts` only explain a refusal.
pub fn resolve(row_lines: [RowLine], people: [Person], doubts: [Query]) -> List<Row> {
  // Each row has just the people on its line.
  claim if succeeds {
    result.size == row_lines.size
      and every i, row in result { is_stated_by(row, row_lines[i], people) }
  }

  // Nobody is in two rows.
  claim if succeeds { are_disjoint(result) }

  directory = Directory.of(people)
  var stated = List<Row>(), listed = Set<Point>()
  for index, row_line in row_lines {
    // The rows so far share nobody, and everyone in them is in `listed`.
    invariant stated.size == index and are_disjoint(stated)
    invariant every row in stated {
      every head in row.heads { listed.has(head) }
    }

    // Each of them is what its line says.
    invariant every i, row in stated { is_stated_by(row, row_lines[i], people) }

    line = row_line.line
    var heads = List<Point>()
    for rank, entry in row_line.entries {
      invariant heads.size == rank
      invariant every i, head in heads { singles_out(row_line.entries[i], head, people) }
      invariant every row in stated {
        every head in row.heads { listed.has(head) }
      }

      // A head that's new to `listed` is in no earlier row.
      invariant every head in heads {
        listed.has(head) and every row in stated { not row.heads.has(head) }
      }

      head = sole_head(entry, directory.look_up(entry), doubts) catch fault {
        fail BadEntry { line, text: entry.text, fault }
      }

      if not listed.add(head) {
        fail BadEntry { line, text: entry.text, fault: :listed_twice }
      }

      heads.push(head)
    }

    stated.push(Row { heads, tag: row_line.tag })
  }

  stated
}

pub spec fn is_stated_by(row: Row, row_line: RowLine, people: [Person]) -> Bool {
  row.tag == row_line.tag and are_listed_by(row.heads, row_line, people)
}

pub spec fn are_listed_by(heads: [Point], row_line: RowLine, people: [Person]) -> Bool {
  heads.size == row_line.entries.size
    and every i, head in heads { singles_out(row_line.entries[i], head, people) }
}

// The entry fits just one person, who has this head and isn't held.
spec fn singles_out(entry: Entry, head: Point, people: [Person]) -> Bool {
  people.filter(person => fits(entry, person)) is [only]
    and only.head.at == head
    and not only.head.is_held
}

spec fn fits(entry: Entry, person: Person) -> Bool {
  if entry.place is some(at) { return person.head.at == at }
  key_of(person) == spelling.key(entry.text)
}

spec fn are_disjoint(stated: [Row]) -> Bool {
  every j in 0..stated.size {
    every i in 0..j {
      every head in stated[j].heads { not stated[i].heads.has(head) }
    }
  }
}

fn sole_head(entry: Entry, matches: [Person], doubts: [Query]) -> Point {
  match matches {
    [] => fail if entry.place is none {
      why_unmatched(entry.text, doubts)
    } else {
      Fault.empty_place
    }
    [person] => if person.head.is_held { fail Fault.held } else { person.head.at }
    else => fail Fault.shared_name
  }
}

// The queries aren't in reading order, since those about heads with two names come later.
fn why_unmatched(name: Str, doubts: [Query]) -> Fault {
  key = spelling.key(name)
  var matches = List<(Point, Query)>()
  for query in doubts {
    for label in query.labels() {
      if not label.is_unknown() and spelling.key(label.text) == key {
        matches.push((label.at, query))
      }
    }
  }

  (_, first) = matches.min_by(((at, _)) => (at.line, at.column)) else return :unknown_name
  :in_doubt(first)
}

fn Directory.of(people: [Person]) -> Directory {
  Directory {
    by_place: people.group_by(person => person.head.at),
    by_key: people.group_by(person => key_of(person)),
  }
}

fn key_of(person: Person) -> Text? {
  // It comes from the name that the drawing gives them. An unknown name has none.
  claim if person.label is some(label) and not label.is_unknown() {
    result == spelling.key(label.text)
  } else {
    result is none
  }

  spelling.key(try person.name())
}

fn Directory.look_up(self, entry: Entry) -> List<Person> {
  if entry.place is some(at) { return @by_place.get(at) else [] }
  @by_key.get(spelling.key(entry.text)) else []
}

pub fn list_queries(heads: [Head], stated: [Row], row_lines: [RowLine]) -> List<Query> {
  proved require stated.size == row_lines.size

  // A row that's out of order is queried by the numbers of its own line and the one before.
  claim every index in 1..stated.size {
    if is_higher(stated[index].heads, stated[index - 1].heads) {
      result.has(:out_of_order(row_lines[index].line, row_lines[index - 1].line))
    }
  }

  about_heads = find_unlisted(heads, stated).map(head => Query.unlisted(head.at))
  about_order = find_out_of_order(stated)
    .map(index => Query.out_of_order(row_lines[index].line, row_lines[index - 1].line))

  about_heads + about_order
}

fn find_unlisted(heads: [Head], stated: [Row]) -> List<Head> {
  claim result
    == heads.filter(head => not head.is_held and every row in stated { not row.heads.has(head.at) })

  listed = Set.of(stated.flat_map(row => row.heads))
  heads.filter(head => not head.is_held and not listed.has(head.at))
}

// Returns the position of each row that's drawn behind the one that's stated just before it.
fn find_out_of_order(stated: [Row]) -> List<Int> {
  claim every index: Int {
    result.has(index)
      == (1 <= index < stated.size and is_higher(stated[index].heads, stated[index - 1].heads))
  }

  var found = List<Int>()
  for index in 1..stated.size {
    if is_drawn_behind(stated[index], stated[index - 1]) { found.push(index) }
  }

  found
}

// One of these heads is higher than all of the others, and one of those is lower than all of these.
spec fn is_higher(heads: [Point], others: [Point]) -> Bool {
  (any top in heads {
    every other in others { top.line < other.line }
  })
    and any bottom in others {
      every head in heads { head.line < bottom.line }
    }
}

fn is_drawn_behind(row: Row, other: Row) -> Bool {
  claim result == is_higher(row.heads, other.heads)

  (top, bottom) = extent(row)
  (other_top, other_bottom) = extent(other)
  top < other_top and bottom < other_bottom
}

// Returns the lines of the row's top and bottom heads.
fn extent(row: Row) -> (Int, Int) {
  lines = row.heads.map(head => head.line)
  (some(top), some(bottom)) = (lines.min(), lines.max()) else panic("a row has someone in it")
  (top, bottom)
}

// Returns a row line for each row, with its people in the caption's order.
pub fn write(sketched_rows: [Row], people: [Person]) -> Text {
  directory = Directory.of(people)
  var text = ""
  for row in sketched_rows {
    tag = if row.tag is some(words) { "{direction.as_printed(words)}: " } else { "" }
    from_left = row.heads.sorted_by(head => (head.column, head.line))
    text.add("= {tag}{from_left.map(head => directory.entry_for(head)).join("; ")}\n")
  }

  text
}

// A name that would fit another head too is left out, since it would be refused on a row line.
fn Directory.entry_for(self, head: Point) -> Text {
  some([person]) = @by_place.get(head) else panic("a row is made of the sketch's heads")
  if person.name() is some(name) and @by_key.get(key_of(person)) is some([_]) {
    direction.as_printed(name)
  } else {
    "{head.line}/{head.column}"
  }
}
