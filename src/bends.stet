// Keeps a leader from naming a head that it turns away from.
//
// A stroke points both ways, so at a bend, one of its ends may point away from the leader. There
// are two kinds of bend:
// - A hook is a slant that ends a level run, as in `--\`. It can be read only one way, so `tips`
//   leaves out its back end, and it touches nothing there.
// - Any other bend can't be told from a fork, so it keeps both ends. `heads_led_to` counts a head
//   that's behind it as a rival to other heads, but never as the leader's only one.
import ./geometry { Point }
import ./sketch { Stroke }

// A head that one of a leader's strokes touches.
pub data Sighting { head: Point, is_behind_bend: Bool }

// The places that a stroke points at. A corner only joins what points at it, or another corner.
pub fn tips(stroke: Stroke, stroke_at: fn(Point) -> Stroke?) -> List<Point> {
  if stroke.shape is :corner { return [] }
  (down, across) = heading(stroke)
  (before, after) = (stroke.at.moved(-down, -across), stroke.at.moved(down, across))
  if stroke.shape is :rising | :falling {
    // It's a hook if it has a level stroke on just one side, and no stroke comes after it.
    (left, right) = (stroke_at(stroke.at.moved(0, -1)), stroke_at(stroke.at.moved(0, 1)))
    match (left?.shape == :level, right?.shape == :level) {
      (true, false) if stroke_at(after) is none => return [after]
      (false, true) if stroke_at(before) is none => return [before]
      else => {}
    }
  }

  [before, after]
}

// Returns each head once. Several make a fork, which is queried, and so is a leader with none.
pub fn heads_led_to(sightings: [Sighting]) -> List<Point> {
  claim every head in result {
    any sighting in sightings { sighting.head == head }
  }

  var heads = List<Point>()
  for sighting in sightings { heads.push_unique(sighting.head) }
  is_fork = heads.size > 1
  if is_fork or sightings.any(sighting => not sighting.is_behind_bend) { heads } else { [] }
}

// True if the leader bends at this stroke, and either goes on from it or has the head at its back.
pub fn turns_from(head: Point, stroke: Stroke, neighbors: [Stroke]) -> Bool {
  if neighbors.all(other => other.shape == stroke.shape) { return false }
  [side] = Set.of(neighbors.map(other => side_of(stroke, other.at))).keys() else return true
  side != 0 and side == side_of(stroke, head)
}

// Returns 1 or -1 for a place that's toward one end of the stroke, and 0 for one that's abreast.
fn side_of(stroke: Stroke, at: Point) -> Int {
  (down, across) = heading(stroke)
  ((at.line - stroke.at.line) * down + (at.column - stroke.at.column) * across).sign()
}

// The way that a stroke runs, as lines down and columns across.
fn heading(stroke: Stroke) -> (Int, Int) {
  match stroke.shape {
    :level => (0, 1)
    :upright => (1, 0)
    :rising => (-1, 1)
    :falling => (1, 1)
    :corner => (0, 0)
  }
}
