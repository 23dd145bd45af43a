// Decides which head each name belongs to. Whatever is in doubt becomes a query.
import ./geometry { Point, squared_distance }
import ./sketch { Head, Label, Sketch }

// A name is beside a head if it's within five columns or two lines of it.
const squared_reach = 25

pub data Person { head: Head, label: Label? }

pub type Query =
  | torn(Label, List<Point>)     // The name is equally close to these heads.
  | adrift(Label)                // The name is beside no head.
  | crowded(Point, List<Label>)  // All of these names are for one head.

pub data Naming { people: List<Person>, queries: List<Query> }

// What one name's place in the sketch says, whatever the other names do.
type Verdict = belongs(Point) | doubtful(Query)
data Reading { label: Label, verdict: Verdict }

pub fn Person.name(self) -> Str? {
  label = try @label
  if label.is_unknown() { none } else { label.text[..] }
}

// Each name is judged by itself. Settling a tie by which head is still free would be a guess, since
// some heads have no name.
pub fn attach(sketch: Sketch) -> Naming {
  readings =
    sketch.labels.map(label => Reading { label, verdict: by_nearness(label, sketch.heads) })
  people = sketch.heads.map(head => Person { head, label: sole_label(head.at, readings) })
  Naming { people, queries: queries(sketch.heads, readings) }
}

fn by_nearness(label: Label, heads: [Head]) -> Verdict {
  in_reach = heads.filter(head => gap(label, head.at) <= squared_reach)
  first = in_reach.min_by(head => gap(label, head.at)) else return :doubtful(:adrift(label))
  nearest = in_reach.filter(head => gap(label, head.at) == gap(label, first.at))
  if nearest.size > 1 { return :doubtful(:torn(label, nearest.map(head => head.at))) }
  :belongs(first.at)
}

// Measures from the nearest of the name's letters, so that a long name is no farther than a short.
fn gap(label: Label, to: Point) -> Int {
  column = max(label.at.column, min(to.column, label.at.column + label.width - 1))
  squared_distance(Point { line: label.at.line, column }, to)
}

fn Reading.is_for(self, head: Point) -> Bool { @verdict is :belongs(at) and at == head }

fn sole_label(head: Point, readings: [Reading]) -> Label? {
  rivals = readings.filter(reading => reading.is_for(head))
  if rivals.size == 1 { rivals[0].label } else { none }
}

fn queries(heads: [Head], readings: [Reading]) -> List<Query> {
  var found = List<Query>()
  for reading in readings {
    if reading.verdict is :doubtful(query) { found.push(query) }
  }

  for head in heads {
    rivals = readings.filter(reading => reading.is_for(head.at))
    if rivals.size > 1 {
      found.push(:crowded(head.at, rivals.map(reading => reading.label)))
    }
  }

  found
}

pub fn Query.message(self) -> Text {
  match self {
    :torn(label, heads) => {
      places = heads.map(head => head.describe()).join(" and at ")
      "{quote(label)} is equally close to the heads at {places}. Which is it?"
    }
    :adrift(label) => "{quote(label)} isn't beside any head. Whose name is it?"
    :crowded(head, labels) => {
      names = labels.map(label => quote(label)).join(" and ")
      "the head at {head.describe()} is named {names}. Which is right?"
    }
  }
}

fn quote(label: Label) -> Text { "\"{label.text}\" ({label.at.describe()})" }
