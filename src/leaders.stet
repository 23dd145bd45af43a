// Follows the leaders in a sketch, to find what each one joins. bends.stet has the rule for what's
// behind a bend.
import graph
import ./bends { Sighting }
import ./geometry { Point, squared_distance }
import ./sketch { Head, Label, Sketch, Stroke }

// A leader may stop short of its target by two columns, or by a line and a column.
const squared_reach = 5

// All the strokes that are joined together, and what they lead to. `start` is the first stroke.
pub data Leader { start: Point, labels: List<Label> = [], heads: List<Point> = [] }

// What's typed in one place. The numbers are positions in the sketch's lists.
type Mark = head(Size) | label(Size) | stroke(Size)

type Grid { marks: Map<Point, Mark>, strokes: List<Stroke> }

// A stroke with all that it touches. Its neighbors are the strokes that it touches or is touched
// by.
data Segment { stroke: Stroke, contacts: List<Mark>, neighbors: List<Stroke> = [] }

pub fn trace(sketch: Sketch) -> List<Leader> {
  claim every leader in result { leads_among(leader, sketch.heads) }

  segments = Grid.of(sketch).segments()
  join(segments).map(members => gather(members, segments, sketch))
}

pub spec fn leads_among(leader: Leader, heads: [Head]) -> Bool {
  every at in leader.heads {
    any head in heads { head.at == at }
  }
}

// Returns the positions of each leader's segments. All are in reading order.
fn join(segments: [Segment]) -> List<List<Size>> {
  var sets = graph.UnionFind.new()
  for index, segment in segments {
    for mark in segment.contacts {
      if mark is :stroke(other) { _ = sets.union(index, other) }
    }
  }

  var members = Map<Size, List<Size>>()
  for index in 0..segments.size { members.get_or_insert(sets.find(index), []).push(index) }
  members.values()
}

// Collects the names and the heads that one leader's segments touch.
fn gather(members: [Size], segments: [Segment], sketch: Sketch) -> Leader {
  claim leads_among(result, sketch.heads)

  var labels = List<Label>(), sightings = List<Sighting>()
  for member in members {
    segment = segments[member]
    for mark in segment.contacts {
      match mark {
        :head(index) => {
          head = sketch.heads[index].at
          is_behind_bend = bends.turns_from(head, segment.stroke, segment.neighbors)
          sightings.push(Sighting { head, is_behind_bend })
        }
        :label(index) => labels.push_unique(sketch.labels[index])
        :stroke(_) => {}
      }
    }
  }

  Leader { start: segments[members[0]].stroke.at, labels, heads: bends.heads_led_to(sightings) }
}

fn Grid.of(sketch: Sketch) -> Grid {
  var marks = Map<Point, Mark>()
  for index, head in sketch.heads { marks[head.at] = :head(index) }
  for index, stroke in sketch.strokes { marks[stroke.at] = :stroke(index) }
  for index, label in sketch.labels {
    for offset in 0..label.width { marks[label.at.moved(0, offset)] = :label(index) }
  }

  Grid { marks, strokes: sketch.strokes }
}

// Returns a segment for each stroke, in the same order.
fn Grid.segments(self) -> List<Segment> {
  joins = @strokes.map(stroke => @joined_to(stroke))
  pieces = @unbroken_pieces(joins)
  var segments = List.filled_by(@strokes.size, index => {
    stroke = @strokes[index]
    Segment { stroke, contacts: @contacts(stroke, joins[index], pieces) }
  })

  for index, stroke in @strokes {
    for mark in copy segments[index].contacts {
      :stroke(other) = mark else continue
      segments[index].neighbors.push(@strokes[other])
      segments[other].neighbors.push(stroke)
    }
  }

  segments
}

// Gives the place of each stroke a number, which it shares with all that it reaches without a gap.
fn Grid.unbroken_pieces(self, joins: [List<Point>]) -> Map<Point, Size> {
  var pieces = graph.UnionFind.new()
  for index, joined in joins {
    for at in joined {
      if @marks.get(at) is some(:stroke(other)) { _ = pieces.union(index, other) }
    }
  }

  var numbers = Map<Point, Size>()
  for index, stroke in @strokes { numbers[stroke.at] = pieces.find(index) }
  numbers
}

// Returns what a stroke points straight at, and also what's nearest to it where it ends a leader.
// That's never its own piece of the leader, which may well be nearer than what it leads to.
fn Grid.contacts(self, stroke: Stroke, joined: [Point], pieces: Map<Point, Size>) -> List<Mark> {
  var found = (joined + @tips(stroke)).filter_map(at => @marks.get(at))
  for tip in @loose_tips(stroke, joined) {
    others = around(tip).filter(at => pieces.get(at) != pieces.get(stroke.at))
    found.append(@nearest_marks(tip, among: others))
  }

  found
}

fn Grid.joined_to(self, stroke: Stroke) -> List<Point> {
  around(stroke.at).filter(at => @stroke_at(at) is some(other) and @are_joined(stroke, other))
}

fn Grid.stroke_at(self, at: Point) -> Stroke? {
  if @marks.get(at) is some(:stroke(index)) { @strokes[index] } else { none }
}

// Returns all that are equally near, so that a leader that ends between two heads leads to both.
fn Grid.nearest_marks(self, tip: Point, among: [Point]) -> List<Mark> {
  in_reach = among.filter(at => squared_distance(tip, at) <= squared_reach and @marks.has(at))
  least = in_reach.map(at => squared_distance(tip, at)).min() else return []
  in_reach.filter(at => squared_distance(tip, at) == least).filter_map(at => @marks.get(at))
}

// The places within a line and two columns of `center`.
fn around(center: Point) -> List<Point> {
  var places = List<Point>()
  for down in -1..=1 {
    for across in -2..=2 { places.push(center.moved(down, across)) }
  }

  places
}

fn Grid.tips(self, stroke: Stroke) -> List<Point> { bends.tips(stroke, at => @stroke_at(at)) }

fn Grid.are_joined(self, a: Stroke, b: Stroke) -> Bool {
  if a.shape is :corner and b.shape is :corner {
    return (a.at.line - b.at.line).abs() + (a.at.column - b.at.column).abs() == 1
  }

  @tips(a).has(b.at) or @tips(b).has(a.at)
}

// A stroke in the middle of a leader has no loose tip, so a leader can pass close to a head.
fn Grid.loose_tips(self, stroke: Stroke, joined: [Point]) -> List<Point> {
  if joined.size > 1 { return [] }
  if stroke.shape is :corner { return [stroke.at] }
  [previous] = joined else return @tips(stroke)
  @tips(stroke)
    .filter(tip => squared_distance(tip, previous) > squared_distance(stroke.at, previous))
}
