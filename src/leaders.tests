// These tests draw leaders of any shape among other people, and check who ends up with each name.
import random
import ./canvas { Canvas, one_letter_name }
import ./naming
import ./sketch

// One person's head, name and leader. The strokes run from the name to the head, and the tips are
// the places that the first and the last of them point at, or their own places if they're corners.
data Drawn {
  head: Point,
  name: Text = "",
  letters: List<Point> = [],
  strokes: List<(Point, Char)> = [],
  tips: (Point, Point)? = none,
  hooks: List<Hook> = [],
}

// A slant that ends a level run, as in `--\`. It leads to `tip`, and turns away from `back`.
data Hook { at: Point, shape: Char, tip: Point, back: Point }

// `across` is the way that the run is going, as 1 or -1.
fn draw_hook(edit rng: random.Rng, at: Point, across: Int) -> Hook {
  down = if rng.chance(0.5) { 1 } else { -1 }
  shape = if down == across { '\\' } else { '/' }
  Hook { at, shape, tip: at.moved(down, across), back: at.moved(-down, -across) }
}

// Clockwise from the right, as (down, across, the stroke that goes that way).
const directions: List<(Int, Int, Char)> = [
  (0, 1, '-'),
  (1, 1, '\\'),
  (1, 0, '|'),
  (1, -1, '/'),
  (0, -1, '-'),
  (-1, -1, '\\'),
  (-1, 0, '|'),
  (-1, 1, '/'),
]

// Where a leader may end: short of its tip by two columns, or by a line and a column.
fn in_reach_of(tip: Point) -> List<Point> {
  level = [-2, -1, 0, 1, 2].map(across => tip.moved(0, across))
  level + [-1, 0, 1].flat_map(across => [tip.moved(-1, across), tip.moved(1, across)])
}

fn draw_near(edit rng: random.Rng, tip: Point) -> Point {
  if rng.chance(0.3) { return tip }
  rng.choice(in_reach_of(tip)) else panic("a tip is in its own reach")
}

// Draws up to four straight runs. It turns by 45 degrees with or without a +, and by 90 with one.
// Either end may be a + too, or a hook if it's level.
fn draw_leader(edit rng: random.Rng, number: Int) -> Drawn {
  var name_tip = Point { line: rng.between(26, 38), column: rng.between(32, 56) }
  var at = name_tip, heading = rng.below(8), strokes = List<(Point, Char)>()
  runs = rng.between(1, 4)
  for run in 1..=runs {
    (down, across, shape) = directions[heading]
    for _ in 0..rng.between(if runs == 1 { 1 } else { 2 }, 5) {
      at = at.moved(down, across)
      strokes.push((at, shape))
    }

    if run == runs { break }
    turn = [-2, -1, 1, 2][rng.below(4)]
    heading = (heading + turn).floor_mod(8)
    at = at.moved(down, across)
    strokes.push(
      (at, if turn.abs() == 2 { '+' } else { ['+', shape, directions[heading].2][rng.below(3)] })
    )
  }

  var head_tip = at.moved(directions[heading].0, directions[heading].1), hooks = List<Hook>()
  if rng.chance(0.25) {
    strokes.insert(0, (name_tip, '+'))
  } else if strokes[0].1 == '-' and rng.chance(0.5) {
    hook = draw_hook(edit rng, name_tip, name_tip.column - strokes[0].0.column)
    strokes.insert(0, (hook.at, hook.shape))
    name_tip = hook.tip
    hooks.push(hook)
  }

  if rng.chance(0.25) {
    strokes.push((head_tip, '+'))
  } else if directions[heading].2 == '-' and rng.chance(0.5) {
    hook = draw_hook(edit rng, head_tip, directions[heading].1)
    strokes.push((hook.at, hook.shape))
    head_tip = hook.tip
    hooks.push(hook)
  }

  width = rng.between(1, 6)
  start = draw_near(edit rng, name_tip).moved(0, -rng.below(width))
  Drawn {
    head: draw_near(edit rng, head_tip),
    name: one_letter_name(number).repeat(width),
    letters: List.filled_by(width, offset => start.moved(0, offset)),
    strokes,
    tips: (name_tip, head_tip),
    hooks,
  }
}

// Draws someone right by another's name, leader or head, who may have a name beside them.
fn draw_bystander(edit rng: random.Rng, number: Int, by_whom: Drawn) -> Drawn {
  cells = by_whom.cells() + by_whom.hooks.map(hook => hook.back)
  head = cells[rng.below(cells.size)].moved(rng.between(-1, 1), rng.between(-2, 2))
  if rng.chance(0.6) { return Drawn { head } }
  Drawn { head, name: one_letter_name(number), letters: [head.moved(0, 1)] }
}

fn Drawn.cells(self) -> List<Point> { @letters + @strokes.map(((at, _)) => at) + [@head] }

fn model_distance(a: Point, b: Point) -> Int {
  (a.column - b.column).pow(2) + (2 * (a.line - b.line)).pow(2)
}

fn is_nearer(target: [Point], than: [Point], to: Point) -> Bool {
  target.any(own => than.all(other => model_distance(own, to) < model_distance(other, to)))
}

// True if a stroke points at the place. A corner points every way.
fn points_at(stroke: (Point, Char), place: Point) -> Bool {
  (at, own) = stroke
  directions.any(((down, across, shape)) => {
    at.moved(down, across) == place and (own == shape or (own == '+' and shape is '-' | '|'))
  })
}

// True if the leader doesn't run into itself, and its name and head are each nearest to one tip.
fn Drawn.is_legible(self) -> Bool {
  cells = @cells()
  if Set.of(cells).size < cells.size { return false }
  (name_tip, head_tip) = @tips else return true
  path = @strokes.map(((at, _)) => at)
  for i, stroke in @strokes {
    for j, at in path {
      if (i - j).abs() > 1 and points_at(stroke, at) { return false }
    }
  }

  is_nearer(@letters, than: [@head], to: name_tip)
    and is_nearer([@head], than: @letters, to: head_tip)
}

// The other may be as close as it likes, if it isn't pointed at or mistaken for this one's own.
fn Drawn.is_clear_of(self, other: Drawn) -> Bool {
  theirs = other.cells()
  if @cells().any(at => theirs.has(at)) { return false }
  if @letters.any(
    a => other.letters.any(b => a.line == b.line and (a.column - b.column).abs() <= 2)
  ) {
    return false
  }

  (name_tip, head_tip) =
    @tips else return @letters.all(at => is_nearer([@head], than: [other.head], to: at))
  corners = other.strokes.filter(((_, shape)) => shape == '+').map(((at, _)) => at)
  is_nearer(@letters, than: theirs, to: name_tip)
    and is_nearer([@head], than: theirs, to: head_tip)
    and not @strokes.any(stroke => if stroke.1 == '+' {
      corners.any(at => points_at(stroke, at))
    } else {
      theirs.any(
        at => points_at(stroke, at)
          and not @hooks.any(hook => hook.at == stroke.0 and hook.back == at)
      )
    })
}

fn Drawn.fits_among(self, others: [Drawn]) -> Bool {
  @is_legible() and others.all(other => @is_clear_of(other) and other.is_clear_of(self))
}

// The first person always has a leader.
fn draw_people(edit rng: random.Rng) -> List<Drawn> {
  var people = List<Drawn>()
  while people.is_empty() {
    first = draw_leader(edit rng, 0)
    if first.is_legible() { people.push(first) }
  }

  for number in 1..=rng.below(40) {
    with_leaders = people.filter(person => person.tips is not none)
    next = if rng.chance(0.5) {
      draw_leader(edit rng, number)
    } else {
      draw_bystander(edit rng, number, with_leaders[rng.below(with_leaders.size)])
    }

    if next.fits_among(people) { people.push(next) }
  }

  people
}

fn type_out(people: [Drawn]) -> Text {
  var canvas = Canvas {}
  for person in people {
    canvas.write(person.head, "@")
    if person.letters.first() is some(start) { canvas.write(start, person.name) }
    for (at, shape) in person.strokes { canvas.write(at, "{shape}") }
  }

  canvas.typed()
}

fn names_by_head(named: naming.Naming) -> Map<Point, Text> {
  Map.of(named.people, person => (person.head.at, "{person.name() else ""}"))
}

test "each name on a leader reaches its own head, and nothing is queried" (seed: u64) {
  var rng = random.new(seed)
  people = draw_people(edit rng)
  named = naming.attach(sketch.read(type_out(people)))
  expect named.queries == []
  expect names_by_head(named) == Map.of(people, person => (person.head, person.name))
}

test "a leader that ends equally near two heads names neither, and spoils no other" (seed: u64) {
  var rng = random.new(seed)
  people = draw_people(edit rng)
  for index, torn in people {
    (name_tip, head_tip) = torn.tips else continue
    others = people[..index] + people[index + 1..]
    for head in in_reach_of(head_tip) {
      rival = Drawn { head }
      is_tie = model_distance(rival.head, head_tip) == model_distance(torn.head, head_tip)
        and not torn.cells().has(rival.head)
        and is_nearer(torn.letters, than: [rival.head], to: name_tip)
      if not is_tie or not rival.fits_among(others) { continue }

      named = naming.attach(sketch.read(type_out(people + [rival])))
      expect named.queries is [:forked(label, _)] and label.text == torn.name
      expect names_by_head(named)
        == Map.of(others + [rival, Drawn { head: torn.head }], person => (person.head, person.name))
      return
    }
  }
}

// The leader's own head is taken away, and another is tried in many places along it.
test "a leader names no head but one that's in reach of its tip, however it bends" (seed: u64) {
  var rng = random.new(seed)
  leader = draw_leader(edit rng, 0)
  if not leader.is_legible() { return }
  (name_tip, head_tip) = leader.tips else panic("it has a leader")
  path = leader.strokes.map(((at, _)) => at)
  pointed_at = leader.strokes.flat_map(
    stroke => in_reach_of(stroke.0).filter(place => points_at(stroke, place))
  )
  nearby = path.map(at => at.moved(rng.between(-2, 2), rng.between(-3, 3)))
  for head in Set.of(pointed_at + nearby + leader.hooks.flat_map(hook => in_reach_of(hook.back))) {
    is_elsewhere = not (path + leader.letters + in_reach_of(head_tip)).has(head)
      and is_nearer(leader.letters, than: [head], to: name_tip)
    if not is_elsewhere { continue }

    named = naming.attach(sketch.read(type_out([Drawn { ..leader, head }])))
    expect named.queries is [:dead_end(label)] and label.text == leader.name
    expect names_by_head(named).values() == [""]
  }
}
