// Decides which head each name belongs to. Whatever is in doubt becomes a query.
import ./geometry { Point, squared_distance }
import ./leaders { Leader }
import ./queries { Query, is_about }
import ./sketch { Head, Label, Sketch }

// A name is beside a head if it's within five columns or two lines of it.
const squared_reach = 25

pub data Person { head: Head, label: Label? }

pub data Naming { people: List<Person>, queries: List<Query> }

// What one name's place in the sketch says, whatever the other names do.
type Verdict = belongs(Point) | doubtful(Query)
data Reading { label: Label, verdict: Verdict }

pub fn Person.name(self) -> Str? {
  label = try @label
  if label.is_unknown() { none } else { label.text[..] }
}

// Each name is judged by itself. Settling a tie by which head is still free would be a guess, since
// some heads have no name.
pub fn attach(sketch: Sketch) -> Naming {
  assign(sketch.heads, sketch.labels, leaders.trace(sketch))
}

fn assign(heads: [Head], labels: [Label], traced: [Leader]) -> Naming {
  proved require every leader in traced { leaders.leads_among(leader, heads) }

  // Each head is one person, named or not.
  claim result.people.map(person => person.head) == heads

  // A name only goes to a head that nothing else could be meant for.
  claim every person in result.people {
    if person.label is some(label) {
      labels.has(label) and singles_out(label, person.head.at, heads, traced)
    }
  }

  // A name that's equally close to two heads is given to nobody, and is queried.
  claim every label in labels {
    if not is_on_leader(label, traced) and is_tied(label, heads) {
      result.people.all(person => person.label != label)
        and result.queries.any(query => is_about(query, label))
    }
  }

  // Every name is given to someone, or else is queried.
  claim every label in labels {
    result.people.any(person => person.label == label)
      or result.queries.any(query => is_about(query, label))
  }

  // A clear name is given to its head, and isn't queried.
  claim every label in labels {
    every person in result.people {
      if is_clear(label, person.head.at, heads, labels, traced) {
        person.label == label and not result.queries.any(query => is_about(query, label))
      }
    }
  }

  // Nothing at all is queried if every name is clear and every leader has a name.
  claim if is_all_clear(heads, labels, traced) { result.queries.size == 0 }

  readings = labels.map(label => Reading { label, verdict: judge(label, heads, traced) })
  prove every reading in readings {
    labels.has(reading.label) and reading.verdict == judge(reading.label, heads, traced)
  }

  prove every head: Point {
    readings.count(reading => reading.is_for(head))
      == labels.count(other => points_to(other, head, heads, traced))
  }

  people = heads.map(head => Person { head, label: sole_label(head.at, readings) })
  Naming { people, queries: list_queries(heads, readings, traced) }
}

spec fn is_on_leader(label: Label, traced: [Leader]) -> Bool {
  any leader in traced { leader.labels.has(label) }
}

spec fn singles_out(label: Label, head: Point, heads: [Head], traced: [Leader]) -> Bool {
  if is_on_leader(label, traced) {
    every leader in traced {
      if leader.labels.has(label) { leader.labels.size == 1 and leader.heads == [head] }
    }
  } else {
    every other in heads {
      other.at == head or apart(label, head) < apart(label, other.at)
    }
  }
}

spec fn is_all_clear(heads: [Head], labels: [Label], traced: [Leader]) -> Bool {
  traced.all(leader => leader.labels.size > 0) and every label in labels {
    any head in heads { is_clear(label, head.at, heads, labels, traced) }
  }
}

// The name points to the head, and no other name does.
spec fn is_clear(
  label: Label,
  head: Point,
  heads: [Head],
  labels: [Label],
  traced: [Leader],
) -> Bool {
  points_to(label, head, heads, traced)
    and labels.count(other => points_to(other, head, heads, traced)) == 1
}

spec fn points_to(label: Label, head: Point, heads: [Head], traced: [Leader]) -> Bool {
  if is_on_leader(label, traced) {
    traced.count(leader => leader.labels.has(label)) == 1
      and singles_out(label, head, heads, traced)
  } else {
    is_beside(label, head, heads)
  }
}

// The head is within five columns of the name, and it's the only one that's so near.
spec fn is_beside(label: Label, head: Point, heads: [Head]) -> Bool {
  apart(label, head) <= 5 * 5
    and (any own in heads { own.at == head })
    and heads.count(other => apart(label, other.at) <= apart(label, head)) == 1
}

spec fn is_tied(label: Label, heads: [Head]) -> Bool {
  any a in heads {
    any b in heads {
      a.at != b.at and is_nearest(label, a.at, heads) and is_nearest(label, b.at, heads)
    }
  }
}

spec fn is_nearest(label: Label, head: Point, heads: [Head]) -> Bool {
  every other in heads { apart(label, head) <= apart(label, other.at) }
}

// The squared distance from a name's nearest character, where a line is two columns tall.
spec fn apart(label: Label, head: Point) -> Int {
  before = label.at.column - head.column
  after = head.column - (label.at.column + label.width - 1)
  across = if before > 0 { before } else if after > 0 { after } else { 0 }
  down = head.line - label.at.line
  across * across + 4 * down * down
}

// A name that's on a leader never falls back to the head beside it.
fn judge(label: Label, heads: [Head], traced: [Leader]) -> Verdict {
  claim every head: Point {
    (result == :belongs(head)) == points_to(label, head, heads, traced)
  }

  claim if result is :doubtful(query) {
    every other: Label { is_about(query, other) == (other == label) }
  }

  own_leaders = traced.filter(leader => leader.labels.has(label))
  if own_leaders.is_empty() { return by_nearness(label, heads) }
  if own_leaders.size > 1 or own_leaders[0].labels.size > 1 { return :doubtful(:tangled(label)) }
  match own_leaders[0].heads {
    [] => :doubtful(:dead_end(label))
    [head] => :belongs(head)
    else => :doubtful(:forked(label, own_leaders[0].heads))
  }
}

fn by_nearness(label: Label, heads: [Head]) -> Verdict {
  claim if result is :belongs(head) { is_beside(label, head, heads) }
  claim every head: Point {
    if is_beside(label, head, heads) { result == :belongs(head) }
  }

  claim if result is :doubtful(query) {
    every other: Label { is_about(query, other) == (other == label) }
  }

  in_reach = heads.filter(head => gap(label, head.at) <= squared_reach)
  first = in_reach.min_by(head => gap(label, head.at)) else return :doubtful(:adrift(label))
  nearest = in_reach.filter(head => gap(label, head.at) == gap(label, first.at))
  prove every other in heads { apart(label, first.at) <= apart(label, other.at) }
  prove in_reach == heads.filter(head => apart(label, head.at) <= squared_reach)
  prove nearest.size == in_reach.count(head => apart(label, head.at) == apart(label, first.at))
  proof nearest_are_in_reach(label, heads, apart(label, first.at))
  if nearest.size > 1 { return :doubtful(:torn(label, nearest.map(head => head.at))) }
  :belongs(first.at)
}

proof fn nearest_are_in_reach(label: Label, heads: [Head], least: Int) {
  require least <= squared_reach, every head in heads { least <= apart(label, head.at) }
  claim heads
      .filter(head => apart(label, head.at) <= squared_reach)
      .count(head => apart(label, head.at) == least)
    == heads.count(head => apart(label, head.at) <= least)
}

// Measures from the name's nearest character, which needn't be a letter, so that a long name is no
// farther than a short one.
fn gap(label: Label, to: Point) -> Int {
  claim result == apart(label, to)

  column = max(label.at.column, min(to.column, label.at.column + label.width - 1))
  squared_distance(Point { line: label.at.line, column }, to)
}

fn Reading.is_for(self, head: Point) -> Bool { @verdict is :belongs(at) and at == head }

fn sole_label(head: Point, readings: [Reading]) -> Label? {
  rivals = readings.filter(reading => reading.is_for(head))
  if rivals.size == 1 { rivals[0].label } else { none }
}

fn list_queries(heads: [Head], readings: [Reading], traced: [Leader]) -> List<Query> {
  claim every reading in readings {
    if reading.verdict is :doubtful(query) { result.has(query) }
  }

  claim every head in heads {
    if crowding(head.at, readings) is some(query) { result.has(query) }
  }

  claim every query in result { has_cause(query, readings, traced) }

  doubts =
    readings.filter_map(reading => if reading.verdict is :doubtful(query) { query } else { none })
  crowds = heads.filter_map(head => crowding(head.at, readings))
  unlabeled =
    traced.filter(leader => leader.labels.is_empty()).map(leader => Query.unlabeled(leader.start))
  doubts + crowds + unlabeled
}

spec fn has_cause(query: Query, readings: [Reading], traced: [Leader]) -> Bool {
  (any reading in readings { reading.verdict == :doubtful(query) })
    or is_real_crowd(query, readings)
    or (query is :unlabeled(_) and any leader in traced { leader.labels.size == 0 })
}

spec fn is_real_crowd(query: Query, readings: [Reading]) -> Bool {
  :crowded(head, rivals) = query else return false
  readings.count(reading => reading.is_for(head)) > 1
    and rivals.size > 0
    and every rival in rivals {
      any reading in readings { reading.label == rival and reading.is_for(head) }
    }
}

fn crowding(head: Point, readings: [Reading]) -> Query? {
  claim if result is some(query) { is_real_crowd(query, readings) }
  claim every reading in readings {
    if reading.is_for(head) {
      sole_label(head, readings) == reading.label
        or (result is some(query) and is_about(query, reading.label))
    }
  }

  rivals = readings.filter(reading => reading.is_for(head))
  if rivals.size > 1 { :crowded(head, rivals.map(reading => reading.label)) } else { none }
}
