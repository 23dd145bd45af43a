// Discovers the rows that heads stand in.
//
// A row can curve so far that its ends are level with the middle of the next one, so rows can't be
// told apart by their lines. They're grown from neighbor to neighbor, likeliest pair first.
import ./geometry { Point, columns_per_line }

// A row that's found or stated. Only a stated one can have a tag, or its heads in any order.
pub data Row { heads: List<Point>, tag: Text? = none }

// Heads from left to right, which may turn out to be a row or part of one.
type Run = List<Point>

// Runs are joined across a step of one line, or of two where they already slope the same way. That
// doesn't limit a found row's steps, since dropping a stray leaves its two neighbors side by side.
const max_step = 1
const max_step_at_end = 2

// Any more than this are a row, however widely they're spaced.
const max_scattered = 3

// Two heads that may be neighbors in a row.
data Link { left: Point, right: Point }

// Returns the rows from back to front, leaving out anyone who's between rows. There's at least one
// row unless there are no heads.
pub fn find(heads: [Point]) -> List<Row> {
  claim every row in result { row.tag is none }

  runs = grow(heads)
  long_runs = runs.filter(run => run.size > 1)
  if long_runs.is_empty() { return by_mean_depth(runs).map(run => Row { heads: run }) }

  ordered = back_to_front(long_runs.map(run => without_strays(run, long_runs)))
  var found = List<Row>()
  for index, run in ordered {
    if not is_between(run, behind: ordered[..index], ahead: ordered[index + 1..]) {
      found.push(Row { heads: run })
    }
  }

  found
}

fn grow(heads: [Point]) -> List<Run> {
  links = possible_links(heads)
  spacing = usual_spacing(links)
  var rows = List<Run>(), row_of = Map<Point, Size>()
  for index, head in heads {
    rows.push([head])
    row_of[head] = index
  }

  // A steep link that's refused is tried again when a slope may have reached one of its heads.
  var waiting = links.sorted_by(link => link.cost(spacing)).reversed()
  var put_off = Map<Point, List<Link>>()
  while waiting.pop() is some(link) {
    left = row_of.get(link.left) else panic("links are between heads")
    right = row_of.get(link.right) else panic("links are between heads")
    if left == right { continue }
    joined = join(rows[left], rows[right]) else {
      if link.step() > max_step {
        for head in [link.left, link.right] { put_off.get_or_insert(head, []).push_unique(link) }
      }

      continue
    }

    for head in rows[right] { row_of[head] = left }
    rows[left] = joined
    rows[right].clear()
    for head in [link.left, link.right] {
      if put_off.swap_remove(head) is some(again) { waiting.append(again.reversed()) }
    }
  }

  rows.filter(row => not row.is_empty())
}

// Links each head to the next one to its right, on its own line and on each nearby line.
fn possible_links(heads: [Point]) -> List<Link> {
  by_line = heads.sorted_by(head => head.column).group_by(head => head.line)
  var links = List<Link>()
  for left in heads {
    for step in -max_step_at_end..=max_step_at_end {
      line = by_line.get(left.line + step) else continue
      right = line.get(line.partition_point(head => head.column <= left.column)) else continue
      if not is_stacked(left, right) { links.push(Link { left, right }) }
    }
  }

  links
}

// True if one head is right in front of the other: at 45 degrees, or steeper.
fn is_stacked(a: Point, b: Point) -> Bool {
  (a.column - b.column).abs() <= step_between(a, b) * columns_per_line
}

fn step_between(a: Point, b: Point) -> Int { (a.line - b.line).abs() }

fn Link.step(self) -> Int { step_between(@left, @right) }

fn Link.width(self) -> Int { @right.column - @left.column }

fn Link.slope(self) -> Int { (@right.line - @left.line).sign() }

// The median number of columns from a head to the next. It's 0 if no two heads are nearly level.
fn usual_spacing(links: [Link]) -> Int {
  by_head = links.filter(link => link.step() <= max_step).group_by(link => link.left)
  widths = by_head.values().filter_map(own => own.map(link => link.width()).min()).sorted()
  if widths.is_empty() { 0 } else { widths[(widths.size - 1) / 2] }
}

// A step of one line costs as much as an empty place in the row, and a step of two lines costs two
// and a half. So a row follows a curve sooner than it leaps a gap, however widely it's typed, but
// doesn't swerve to take in a child between two neighbors.
fn Link.cost(self, spacing: Int) -> Int {
  half_places = match @step() {
    0 => 0
    1 => 2
    else => 5
  }

  2 * @width() + half_places * spacing
}

// Returns the two as one row, or none if that would put heads side by side that aren't. `a` has a
// head to the left of one of `b`'s.
fn join(a: Run, b: Run) -> Run? {
  tagged = (a.map(head => (head, true)) + b.map(head => (head, false))).sorted_by(
    ((head, _)) => head.column
  )
  var seams = List<Link>()
  for i in 1..tagged.size {
    if tagged[i - 1].1 != tagged[i].1 {
      seams.push(Link { left: tagged[i - 1].0, right: tagged[i].0 })
    }
  }

  is_curve = seams is [seam] and carries_on_slope(seam, a, b)
  allowed = if is_curve { max_step_at_end } else { max_step }
  if seams.any(seam => seam.step() > allowed or is_stacked(seam.left, seam.right)) { return none }
  tagged.map(((head, _)) => head)
}

// True if the row would rise or fall on through the seam, from the left run to the right. Otherwise
// a steep seam is no curve, but a jump from one row to the next.
fn carries_on_slope(seam: Link, left: Run, right: Run) -> Bool {
  through = left.last_items(2) + right.first_items(2)
  for i in 1..through.size {
    if Link { left: through[i - 1], right: through[i] }.slope() != seam.slope() { return false }
  }

  through.size > 2
}

// Drops each head that's out of line with both its neighbors, and is as near to another row.
fn without_strays(run: Run, runs: [Run]) -> Run {
  var kept = Run()
  for index, head in run {
    is_inner = 0 < index < run.size - 1
    step = if is_inner {
      min(step_between(head, run[index - 1]), step_between(head, run[index + 1]))
    } else {
      0
    }

    is_stray =
      step > 0 and runs.any(other => other[0] != run[0] and passes_within(other, head, step))
    if not is_stray { kept.push(head) }
  }

  kept
}

// True if the row has a head on each side of this one, and both are within `step` lines of it.
fn passes_within(row: Run, head: Point, step: Int) -> Bool {
  (left, right) = flanks(row, head) else return false
  step_between(head, left) <= step and step_between(head, right) <= step
}

// Returns the row's nearest head on each side of this one, or none if the row doesn't reach it.
fn flanks(row: Run, head: Point) -> (Point, Point)? {
  left = try row.get(row.partition_point(other => other.column <= head.column) - 1)
  right = try row.get(row.partition_point(other => other.column < head.column))
  (left, right)
}

// Children can happen to be level with each other. So a run that has a much longer row behind it is
// no row if it's a scattered few, or if all of it is on laps.
fn is_between(run: Run, behind: [Run], ahead: [Run]) -> Bool {
  long_behind = behind.find_last_where(row => is_much_longer(row, run)) else return false
  is_scattered = ahead.any(row => is_much_longer(row, run))
    and is_widely_spaced(run, beside: behind[long_behind])
  is_a_scattered_few = is_scattered and run.size <= max_scattered

  // A whole row may stand right below another, so as a rule, only the long row's laps count. But a
  // scattered run is unlikely to be a row anyway, so it may be on any laps behind it.
  sitters = if is_scattered { behind } else { behind[long_behind..long_behind + 1] }
  is_a_scattered_few or are_on_laps(run, sitters)
}

fn is_much_longer(row: Run, than: Run) -> Bool { row.size >= 2 * than.size }

// True if every gap in the run is over one and a half times the row's average.
fn is_widely_spaced(run: Run, beside: Run) -> Bool {
  span = beside[beside.size - 1].column - beside[0].column
  for i in 1..run.size {
    if 2 * (run[i].column - run[i - 1].column) * (beside.size - 1) <= 3 * span { return false }
  }

  true
}

// True if each head in the run is right below someone in one of these rows.
fn are_on_laps(run: Run, sitters: [Run]) -> Bool {
  run.all(head => head.places_right_above().any(at => sitters.any(row => has_head_at(row, at))))
}

fn has_head_at(row: Run, at: Point) -> Bool {
  row.get(row.partition_point(head => head.column < at.column)) == at
}

// A row waits for those that are plainly behind it. Averages alone could put it first, if it's
// short and the rows bend differently. They decide the rest, and break any circle of waiting rows.
fn back_to_front(rows: [Run]) -> List<Run> {
  var waiting = by_mean_depth(rows), ordered = List<Run>()
  var waits_for = waiting.map(row => waiting.count(other => is_plainly_behind(other, row)))
  while not waiting.is_empty() {
    next = waits_for.find(0) else 0
    row = waiting.remove(next)
    waits_for.remove(next)
    for index, other in waiting {
      if is_plainly_behind(row, other) { waits_for[index] -= 1 }
    }

    ordered.push(row)
  }

  ordered
}

// True if the rows overlap, and `back` is the higher all along the overlap.
fn is_plainly_behind(back: Run, front: Run) -> Bool {
  back[0].column <= front[front.size - 1].column
    and front[0].column <= back[back.size - 1].column
    and back.all(head => {
      (left, right) = flanks(front, head) else return true
      head.line < min(left.line, right.line)
    })
    and front.all(head => {
      (left, right) = flanks(back, head) else return true
      head.line > max(left.line, right.line)
    })
}

// Rows are compared by how far they are from the longest one, since a short row at the low end of a
// curve can have a lower average than the long row in front of it.
fn by_mean_depth(rows: [Run]) -> List<Run> {
  longest = rows.max_by(row => row.size) else return []
  depths = rows.map(row => (mean_offset(row, longest), row))
  depths.sorted_by(((depth, _)) => depth).map(((_, row)) => row)
}

fn mean_offset(row: Run, from: Run) -> F64 {
  total = row.sum(head => {
    nearest =
      from.min_by(other => (other.column - head.column).abs()) else panic("a row has a head")
    head.line - nearest.line
  })

  F64(total) / F64(row.size)
}
