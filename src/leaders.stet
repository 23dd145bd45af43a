// Follows the leaders in a sketch, to find what each one joins.
import graph
import ./geometry { Point, squared_distance }
import ./sketch { Head, Label, Sketch, Stroke }

// A leader may stop short of its target by two columns, or by a line and a column.
const squared_reach = 5

// All the strokes that are joined together, and what they lead to. `start` is the first stroke.
pub data Leader { start: Point, labels: List<Label> = [], heads: List<Point> = [] }

// What's typed in one place. The numbers are positions in the sketch's lists.
type Mark = head(Size) | label(Size) | stroke(Size)

type Grid { marks: Map<Point, Mark>, strokes: List<Stroke> }

pub fn trace(sketch: Sketch) -> List<Leader> {
  claim every leader in result { leads_among(leader, sketch.heads) }

  grid = Grid.of(sketch)
  pieces = grid.unbroken_pieces()
  contacts = sketch.strokes.map(stroke => grid.contacts(stroke, pieces))

  var joined = graph.UnionFind.new(), neighbors = List.filled(contacts.size, List<Stroke>())
  for index, marks in contacts {
    for mark in marks {
      :stroke(other) = mark else continue
      _ = joined.union(index, other)
      neighbors[index].push(sketch.strokes[other])
      neighbors[other].push(sketch.strokes[index])
    }
  }

  var leaders = Map<Size, Leader>(), with_a_head = Set<Size>()
  for index, marks in contacts {
    root = joined.find(index)
    stroke = sketch.strokes[index]
    edit leader = leaders.get_or_insert(root, Leader { start: stroke.at })
    for mark in marks {
      match mark {
        :head(number) => {
          head = sketch.heads[number].at
          leader.heads.push_unique(head)
          if not turns_from(head, stroke, neighbors[index]) { with_a_head.add(root) }
        }
        :label(number) => leader.labels.push_unique(sketch.labels[number])
        :stroke(_) => {}
      }
    }
  }

  // A head that a leader turns away from may be a fork, which is queried, but never gets the name.
  for root, edit leader in leaders {
    if leader.heads.size == 1 and not with_a_head.has(root) { leader.heads.clear() }
  }

  leaders.values()
}

pub spec fn leads_among(leader: Leader, heads: [Head]) -> Bool {
  every at in leader.heads {
    any head in heads { head.at == at }
  }
}

fn Grid.of(sketch: Sketch) -> Grid {
  var marks = Map<Point, Mark>()
  for index, head in sketch.heads { marks[head.at] = :head(index) }
  for index, stroke in sketch.strokes { marks[stroke.at] = :stroke(index) }
  for index, label in sketch.labels {
    for offset in 0..label.width { marks[label.at.moved(0, offset)] = :label(index) }
  }

  Grid { marks, strokes: sketch.strokes }
}

// Gives the place of each stroke a number, which it shares with all that it reaches without a gap.
fn Grid.unbroken_pieces(self) -> Map<Point, Size> {
  var pieces = graph.UnionFind.new()
  for index, stroke in @strokes {
    for at in @joined_to(stroke) {
      if @marks.get(at) is some(:stroke(other)) { _ = pieces.union(index, other) }
    }
  }

  var numbers = Map<Point, Size>()
  for index, stroke in @strokes { numbers[stroke.at] = pieces.find(index) }
  numbers
}

// Returns what a stroke points straight at, and also what's nearest to it where it ends a leader.
// That's never its own piece of the leader, which may well be nearer than what it leads to.
fn Grid.contacts(self, stroke: Stroke, pieces: Map<Point, Size>) -> List<Mark> {
  joined = @joined_to(stroke)
  var found = (joined + @tips(stroke)).filter_map(at => @marks.get(at))
  for tip in @loose_tips(stroke, joined) {
    others = around(tip).filter(at => pieces.get(at) != pieces.get(stroke.at))
    found.append(@nearest_marks(tip, among: others))
  }

  found
}

fn Grid.joined_to(self, stroke: Stroke) -> List<Point> {
  around(stroke.at).filter(at => @stroke_at(at) is some(other) and @are_joined(stroke, other))
}

fn Grid.stroke_at(self, at: Point) -> Stroke? {
  if @marks.get(at) is some(:stroke(index)) { @strokes[index] } else { none }
}

// Returns all that are equally near, so that a leader that ends between two heads leads to both.
fn Grid.nearest_marks(self, tip: Point, among: [Point]) -> List<Mark> {
  in_reach = among.filter(at => squared_distance(tip, at) <= squared_reach and @marks.has(at))
  least = in_reach.map(at => squared_distance(tip, at)).min() else return []
  in_reach.filter(at => squared_distance(tip, at) == least).filter_map(at => @marks.get(at))
}

// The places within a line and two columns of `center`.
fn around(center: Point) -> List<Point> {
  var places = List<Point>()
  for down in -1..=1 {
    for across in -2..=2 { places.push(center.moved(down, across)) }
  }

  places
}

// The way that a stroke runs, as lines down and columns across.
fn heading(stroke: Stroke) -> (Int, Int) {
  match stroke.shape {
    :level => (0, 1)
    :upright => (1, 0)
    :rising => (-1, 1)
    :falling => (1, 1)
    :corner => (0, 0)
  }
}

// The places that a stroke points at. A corner only joins what points at it, or another corner.
fn Grid.tips(self, stroke: Stroke) -> List<Point> {
  if stroke.shape is :corner { return [] }
  (down, across) = heading(stroke)
  (before, after) = (stroke.at.moved(-down, -across), stroke.at.moved(down, across))

  // A slant that ends a level run, as in `--\`, points only onward.
  if stroke.shape is :rising | :falling {
    match (@is_level_at(stroke.at.moved(0, -1)), @is_level_at(stroke.at.moved(0, 1))) {
      (true, false) if @stroke_at(after) is none => return [after]
      (false, true) if @stroke_at(before) is none => return [before]
      else => {}
    }
  }

  [before, after]
}

fn Grid.is_level_at(self, at: Point) -> Bool { @stroke_at(at)?.shape == :level }

fn Grid.are_joined(self, a: Stroke, b: Stroke) -> Bool {
  if a.shape is :corner and b.shape is :corner {
    return (a.at.line - b.at.line).abs() + (a.at.column - b.at.column).abs() == 1
  }

  @tips(a).has(b.at) or @tips(b).has(a.at)
}

// A stroke in the middle of a leader has no loose tip, so a leader can pass close to a head.
fn Grid.loose_tips(self, stroke: Stroke, joined: [Point]) -> List<Point> {
  if joined.size > 1 { return [] }
  if stroke.shape is :corner { return [stroke.at] }
  [previous] = joined else return @tips(stroke)
  @tips(stroke)
    .filter(tip => squared_distance(tip, previous) > squared_distance(stroke.at, previous))
}

// True if the leader bends at this stroke, and either goes on from it or has the head at its back.
fn turns_from(head: Point, stroke: Stroke, neighbors: [Stroke]) -> Bool {
  if neighbors.all(other => other.shape == stroke.shape) { return false }
  [side] = Set.of(neighbors.map(other => side_of(stroke, other.at))).keys() else return true
  side != 0 and side == side_of(stroke, head)
}

// Returns 1 or -1 for a place that's toward one end of the stroke, and 0 for one that's abreast.
fn side_of(stroke: Stroke, at: Point) -> Int {
  (down, across) = heading(stroke)
  ((at.line - stroke.at.line) * down + (at.column - stroke.at.column) * across).sign()
}
