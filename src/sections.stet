// Divides the lineup into rows and into those who are near one person, and says where each is.
part proofs/sections

import unicode
import ./direction
import ./geometry { Point, squared_distance }
import ./lineup { Figure, is_in_earlier_row, is_in_order }
import ./naming { Person }

// `place` is as "back row, seated" or "in front of Awa". It's none for a print's only row, unless
// that has a tag.
pub data Section { place: Text?, figures: List<Figure> }

// Someone in a row, by whom others can be found. `place` is as "back row, 2nd from left".
data Landmark { figure: Figure, place: Text }

pub fn divide(figures: [Figure]) -> List<Section> {
  proved require is_in_order(figures)

  // Nobody is dropped or repeated on the way to the caption and the key.
  claim every someone: Figure {
    times_listed(someone, result) == figures.count(figure => figure == someone)
  }

  // The lineup's order is kept, within each section and from row to row.
  claim every section in result { is_run_of(section.figures, figures) }
  claim are_from_the_back(result)
  claim are_titled(result)

  // Someone between rows is placed by the nearest person in a row, on the side where they're seen.
  claim every section in result { is_placed(section, figures) }

  rows = row_sections(figures.filter(figure => figure.row is not none))
  landmarks = landmarks_in(rows)
  between =
    near_sections(figures.filter(figure => figure.row is none), landmarks, count_names(figures))
  prove every section in between { is_placed(section, figures) } by {
    landmarks_are_the_rows(section, landmarks, figures)
  }

  prove every section in rows { is_placed(section, figures) }
  prove every section in rows { is_row(section) }
  prove every section in between { not is_row(section) }
  prove every i, section in rows + between { is_row(section) == (i < rows.size) }
  rows + between
}

pub spec fn times_listed(someone: Figure, sections: [Section]) -> Int {
  sections.sum(section => section.figures.count(figure => figure == someone))
}

pub spec fn everyone_in(sections: [Section]) -> [Figure] {
  sections.flat_map(section => section.figures)
}

// A section has people from just one row, or from none, and keeps them in order.
pub spec fn is_run_of(run: [Figure], figures: [Figure]) -> Bool {
  run.size > 0
    and is_in_order(run)
    and every figure in run { figures.has(figure) and figure.row == run[0].row }
}

// Each row is one section, and comes before the rows in front of it and those between rows.
pub spec fn are_from_the_back(sections: [Section]) -> Bool {
  every j in 0..sections.size {
    every i in 0..j {
      every later in sections[j].figures {
        every earlier in sections[i].figures {
          later.row is none or is_in_earlier_row(earlier, later)
        }
      }
    }
  }
}

// Of several rows, the first is called the back row, and the last is called the front row. Each has
// its tag after that.
pub spec fn are_titled(sections: [Section]) -> Bool {
  every i in 1..sections.size {
    if is_row(sections[i]) {
      is_last = i == sections.size - 1 or not is_row(sections[i + 1])
      has_title(sections[0], "back row") and if is_last { has_title(sections[i], "front row") }
    }
  }
}

spec fn has_title(section: Section, title: [u8]) -> Bool {
  section.figures.size > 0
    and section.place is some(place)
    and is_title_and_tag(place, title, section.figures[0].tag)
}

spec fn is_title_and_tag(place: [u8], title: [u8], tag: Text?) -> Bool {
  opaque
  words = tag else return place == title
  place == title + ", " + words or place == title + ", " + words + "\u{200e}"
}

spec fn is_row(section: Section) -> Bool {
  section.figures.size > 0 and section.figures[0].row is not none
}

pub spec fn is_placed(section: Section, figures: [Figure]) -> Bool {
  every figure in section.figures {
    figure.row is not none or any other in figures {
      is_nearest_in_a_row(other, figure, figures)
        and section.place is some(place)
        and describes(place, figure, other)
    }
  }
}

spec fn is_nearest_in_a_row(nearest: Figure, to: Figure, figures: [Figure]) -> Bool {
  nearest.row is not none and every other in figures {
    other.row is none or apart(to.at, nearest.at) <= apart(to.at, other.at)
  }
}

// The squared distance, where a line is two columns tall.
spec fn apart(a: Point, b: Point) -> Int {
  (a.column - b.column) * (a.column - b.column) + 4 * (a.line - b.line) * (a.line - b.line)
}

// A place begins with the side and the other person's name. Their own place may follow.
spec fn describes(place: [u8], figure: Figure, other: Figure) -> Bool {
  opaque
  (side(figure.at, other.at) + " " + called(other)).is_prefix_of(place)
}

spec fn called(figure: Figure) -> [u8] {
  if figure.person.name() is some(name) { name } else { "the unidentified person (" }
}

// A head that's higher or lower, and within a column, is straight behind or in front.
spec fn side(at: Point, from: Point) -> [u8] {
  sideways: [u8] = if at.column < from.column { "to the left of" } else { "to the right of" }
  if at.line == from.line { return sideways }
  is_straight = from.column - 1 <= at.column <= from.column + 1
  if at.line < from.line {
    if is_straight { "behind" } else { "behind and " + sideways }
  } else {
    if is_straight { "in front of" } else { "in front and " + sideways }
  }
}

fn row_sections(figures: [Figure]) -> List<Section> {
  proved require is_in_order(figures), every figure in figures { figure.row is not none }
  claim every section in result { is_run_of(section.figures, figures) }
  claim everyone_in(result) == figures
  claim are_from_the_back(result)
  claim if result.size > 1 {
    has_title(result[0], "back row") and has_title(result[result.size - 1], "front row")
  }

  claim every someone: Figure {
    times_listed(someone, result) == figures.count(figure => figure == someone)
  }

  rows = figures.chunks_by(figure => figure.row)
  proof runs_are_rows(figures)
  var sections = List<Section>()
  for index, row in rows {
    invariant sections.map(section => section.figures) == rows[..index]
    invariant everyone_in(sections) == rows[..index].flat_map(run => run)
    invariant every i, section in sections {
      if row_title(i, rows.size) is some(title) { has_title(section, title) }
    }

    sections.push(Section {
      place: with_tag(row_title(index, rows.size), row[0].tag),
      figures: row,
    })
  }

  prove every someone: Figure {
    times_listed(someone, sections) == rows.sum(row => row.count(figure => figure == someone))
  }

  sections
}

fn near_sections(
  figures: [Figure],
  landmarks: [Landmark],
  name_counts: Map<Text, Int>,
) -> List<Section> {
  proved require is_in_order(figures), every figure in figures { figure.row is none }
  claim every section in result { is_placed_by(section, landmarks) }
  claim every section in result { is_run_of(section.figures, figures) }
  claim every someone: Figure {
    times_listed(someone, result) == figures.count(figure => figure == someone)
  }

  groups = figures.group_by(figure => place_near(figure, landmarks, name_counts))

  // Everyone in a group was given that group's place.
  prove every place, group in groups {
    every figure in group { is_placed_among(place, figure, landmarks) }
  }

  // The groups have each person once between them.
  prove every someone: Figure {
    groups.entry_list().sum(entry => entry.value.count(figure => figure == someone))
      == figures.count(figure => figure == someone)
  }

  groups.map((place, group) => Section { place, figures: group })
}

spec fn is_placed_by(section: Section, landmarks: [Landmark]) -> Bool {
  every figure in section.figures {
    section.place is some(place) and is_placed_among(place, figure, landmarks)
  }
}

spec fn is_placed_among(place: [u8], figure: Figure, landmarks: [Landmark]) -> Bool {
  any nearest in landmarks {
    describes(place, figure, nearest.figure) and every other in landmarks {
      apart(figure.at, nearest.figure.at) <= apart(figure.at, other.figure.at)
    }
  }
}

fn landmarks_in(rows: [Section]) -> List<Landmark> {
  claim result.map(landmark => landmark.figure) == everyone_in(rows)

  var landmarks = List<Landmark>()
  for index, row in rows {
    // The landmarks so far are everyone in the earlier rows.
    invariant landmarks.map(landmark => landmark.figure) == everyone_in(rows[..index])

    prefix = if row.place is some(title) { "{title}, " } else { "" }
    for rank, figure in row.figures {
      invariant landmarks.map(landmark => landmark.figure)
        == everyone_in(rows[..index]) + row.figures[..rank]

      landmarks.push(Landmark { figure, place: "{prefix}{ordinal(rank + 1)} from left" })
    }
  }

  landmarks
}

// A single row needs no title.
fn row_title(index: Int, row_count: Int) -> Text? {
  if row_count == 1 { return none }
  if index == 0 { return "back row" }
  if index == row_count - 1 { return "front row" }
  if row_count == 3 { "middle row" } else { "{ordinal(index + 1)} row from the back" }
}

fn with_tag(title: Text?, tag: Text?) -> Text? {
  claim if title is some(words) {
    result is some(place) and is_title_and_tag(place, words, tag)
  }

  printed = direction.as_printed(tag else return title)
  if title is some(words) { "{words}, {printed}" } else { printed }
}

fn ordinal(number: Int) -> Text {
  if 11 <= number % 100 <= 13 { return "{number}th" }
  match number % 10 {
    1 => "{number}st"
    2 => "{number}nd"
    3 => "{number}rd"
    else => "{number}th"
  }
}

// Accents count here on purpose, though `spelling.key` drops them. That's for a row line, where
// they may be left untyped. A caption prints them, so its reader can tell Koné from Kone.
fn namesake_key(name: Str) -> Text { unicode.name_key(name) }

fn count_names(figures: [Figure]) -> Map<Text, Int> {
  var counts = Map<Text, Int>()
  for figure in figures {
    if figure.person.name() is some(name) { counts.increment(namesake_key(name)) }
  }

  counts
}

// Of two landmarks that are equally near, it takes the one behind, whose lap a child would be on.
// Then it goes by the sketch's own columns, so that a mirrored print names the same person.
fn place_near(figure: Figure, landmarks: [Landmark], name_counts: Map<Text, Int>) -> Text {
  claim is_placed_among(result, figure, landmarks)

  nearest = landmarks.min_by(landmark => {
    sketched = landmark.figure.person.head.at
    (squared_distance(figure.at, landmark.figure.at), sketched.line, sketched.column)
  }) else panic("a lineup has someone in a row")

  from = nearest.figure.at
  "{bearing(figure.at.line - from.line, figure.at.column - from.column)} {nearest.describe(name_counts)}"
}

// It's always "to the left of Awa" and never "on Awa's left", which would be the other side.
table bearing(down: Int, across: Int) -> Str {
  0   | ..0    => "to the left of"
  0   | _      => "to the right of"
  1.. | -1..=1 => "in front of"
  1.. | ..0    => "in front and to the left of"
  1.. | _      => "in front and to the right of"
  _   | -1..=1 => "behind"
  _   | ..0    => "behind and to the left of"
  _   | _      => "behind and to the right of"
}

// Whatever the wording, it never sends a reader the wrong way. The claim of `place_near` only says
// that `bearing` agrees with `side`, and would still hold if both had left and right swapped.
pub proof fn bearing_never_misleads(down: Int, across: Int) {
  claim if bearing(down, across).contains("left") { across < 0 }
  claim if bearing(down, across).contains("right") { across >= 0 }
  claim if bearing(down, across).contains("behind") { down < 0 }
  claim if bearing(down, across).contains("front") { down > 0 }
}

// A name is enough only if nobody else in the print has it.
fn Landmark.describe(self, name_counts: Map<Text, Int>) -> Text {
  claim called(@figure).is_prefix_of(result)

  name = @figure.person.name() else return "the unidentified person ({@place})"
  shown = @figure.shown_name()
  if name_counts.get(namesake_key(name)) == 1 { shown } else { "{shown} ({@place})" }
}

expect [1, 2, 3, 4, 11, 13, 21, 112].map(number => ordinal(number)).join(" ")
  == "1st 2nd 3rd 4th 11th 13th 21st 112th"
