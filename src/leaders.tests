import random
import server/scenarios { CommandResult, run_command }
import ./canvas { Canvas, one_letter_name }
import ./main { with_tool }
import ./naming { asked, names }
import ./sketch

fn drawn(lines: [Str]) -> Text { lines.join("\n") }

const leaders_to_one_head: List<Text> = [
  "Awa--------@",
  "@ -------- Awa",
  "Awa - - - - @",
  drawn(["Awa", " |", " |", " |", " @"]),
  drawn(["    @", "   /", "  /", " /", "Awa"]),
  drawn(["Awa", `  \`, `    \`, `      \`, "       @"]),
  drawn(["Awa", `  \`, `   \`, "   |", "   @"]),
  drawn(["Awa -----+", "         |", "         +----@"]),
  drawn([`Awa -----\`, "          @"]),
]

test "a leader line carries a name to a far head, in any direction" {
  text = each(leaders_to_one_head)
  expect names(text) == "Awa"
  expect asked(text).is_empty()
}

test "a leader wins over a nearer head, and ignores those that it passes" {
  text = drawn(["@ Awa", "   |", "  @|@", "   |", "   @"])
  expect names(text) == "_, _, _, Awa"
  expect asked(text).is_empty()
}

test "leaders side by side stay apart" {
  expect names(drawn(["Sy ---+", "Ba --+|", "     ||", "     @@"])) == "Ba, Sy"
  expect names(drawn(["Sy  Ba  Ly", `  \ |  /`, "   @@ @"])) == "Sy, Ba, Ly"
  expect names(drawn(["Sy ------@", "Ba --------@"])) == "Sy, Ba"
}

test "a leader that ends between two heads is queried" {
  text = drawn([" Awa", "  |", "@   @"])
  expect names(text) == "_, _"
  expect asked(text) == [
    "the leader from \"Awa\" (line 1, column 2) could lead to the heads at line 3, column 1 "
      + "and at line 3, column 5. Which is it?",
  ]
}

test "a broken leader is queried at both ends, and its name isn't given to the head beside it" {
  expect names("@ Awa ---        ---@") == "_, _"
  expect asked("@ Awa ---        ---@") == [
    "the leader from \"Awa\" (line 1, column 3) reaches no head. Whose name is it?",
    "the leader at line 1, column 18 reaches no name. Which is it for?",
  ]
}

test "leaders that cross are queried" {
  text = drawn(["      Sy", "      |", "Ba ---+--- @", "      |", "      @"])
  expect names(text) == "_, _"
  expect asked(text) == [
    "\"Sy\" (line 1, column 7) shares a leader, or has more than one. Whose name is it?",
    "\"Ba\" (line 3, column 1) shares a leader, or has more than one. Whose name is it?",
  ]
}

test "a name on two leaders, or a head that's named both ways, is queried" {
  expect names("@--Awa--@") == "_, _"
  expect names("Sy ---@ Awa") == "_"
  expect asked(each("@--Awa--@", "Sy ---@ Awa")).size == 1
}

test "a leader that stops any shorter than it may is queried" {
  expect names(each("Awa ----  @", drawn(["Awa ----", "         @"]))) == "Awa"
  text =
    each("Awa ----   @", drawn(["Awa ----", "          @"]), drawn(["Awa ----", "", "        @"]))
  expect names(text) == "_"
  expect asked(text)
    == ["the leader from \"Awa\" (line 1, column 1) reaches no head. Whose name is it?"]
}

test "a leader may end at a corner" {
  text = each(drawn(["Awa ------+", "          @"]), drawn(["Awa", " +------@"]))
  expect names(text) == "Awa"
  expect asked(text).is_empty()
}

test "a leader that ends at a corner may stop short like any other" {
  text = drawn(["@  Awa", "      +------@"])
  expect names(text) == "_, Awa"
  expect asked(text).is_empty()
  expect names(drawn(["Awa ------+", "           @"])) == "Awa"
}

test "a leader that ends in a bend leads only onward, past a head, a name or another leader" {
  (text, expected) = each(
    (drawn(["       @", `Awa ----\`, "         @"]), "_, Awa"),
    (drawn(["         @", "Awa ----/", "       @"]), "Awa, _"),
    (drawn(["@", ` \---- Awa`, "  @"]), "Awa, _"),
    (drawn(["  @", " /---- Awa", "@"]), "_, Awa"),
    (drawn(["Awa", `   \--------@`, "    Sy @"]), "Awa, Sy"),
    (drawn([`Sy ------\`, `Ba ---\   @`, "       @"]), "Sy, Ba"),
  )
  expect names(text) == expected
  expect asked(text).is_empty()
}

test "a leader that ends in a bend doesn't name the head that it turns away from" with scenarios {
  with_tool(() => {
    typed = "@ Sy   @      @ Ly\n\nAwa ----\\\n\n\n@ Ba       @         @ Ami\n"
    expect run_command("", input: typed) == CommandResult {
      exit_code: 1,
      stdout: """
        Back row, left to right: Sy, [unidentified], Ly.
        Front row, left to right: Ba, [unidentified], Ami.

        Key

          1      2      3




          4          5         6

        1  Sy              back row
        2  [unidentified]  back row
        3  Ly              back row
        4  Ba              front row
        5  [unidentified]  front row
        6  Ami             front row

        """,
      stderr: "query: the leader from \"Awa\" (line 3, column 1) reaches no head. Whose name is "
        + "it?\n",
    }
  })
}

test "a leader that ends in a bend isn't queried over a head that it turns away from"
    with scenarios {
  with_tool(() => {
    typed = "Sy @      @ Ba\n\nAwa -------\\\n            @      @ Ami\n"
    expect run_command("", input: typed) == CommandResult {
      stdout: """
        Back row, left to right: Sy, Ba.
        Front row, left to right: Awa, Ami.

        Key

          1      2


                   3      4

        1  Sy   back row
        2  Ba   back row
        3  Awa  front row
        4  Ami  front row

        """,
    }
  })
}

test "a head behind a bend of two slants isn't named, even if there's no other" with scenarios {
  with_tool(() => {
    typed = """
             @
      Awa ----\\
               \\

      """
    expect run_command("", input: typed) == CommandResult {
      exit_code: 1,
      stdout: "Pictured: [unidentified].\n\nKey\n\n  1\n\n1  [unidentified]\n",
      stderr: "query: the leader from \"Awa\" (line 2, column 1) reaches no head. Whose name is"
        + " it?\n",
    }
  })
}

test "no other bend gives a name to the head that it turns away from" {
  text = each(
    drawn(["       @", `Awa ----\`, `         \`]),
    drawn(["        @", "", `Awa ---- \`]),
    drawn(["       @", "", `Awa ---+\`]),
    drawn(["        @", "Awa ----|", "        |"]),
    drawn(["Awa", " |", "@|", ` \`]),
    drawn(["Awa", `  \`, `   \---`, "    @"]),
    drawn(["Awa", `  \`, "  @-"]),
  )
  expect names(text) == "_"
  expect asked(text) is [query] and query.ends_with("reaches no head. Whose name is it?")
}

test "a head behind a bend of two slants may be a fork, if there's another" with scenarios {
  with_tool(() => {
    typed = """
             @
      Awa ----\\
               \\
                @

      """
    expect run_command("", input: typed) == CommandResult {
      exit_code: 1,
      stdout: """
        Back row: [unidentified].
        Front row: [unidentified].

        Key

          1


             2

        1  [unidentified]  back row
        2  [unidentified]  front row

        """,
      stderr: "query: the leader from \"Awa\" (line 2, column 1) could lead to the heads at "
        + "line 1, column 8 and at line 4, column 11. Which is it?\n",
    }
  })
}

test "a leader that touches one head and goes on to another is queried" {
  text = each(
    drawn(["Awa ---@", `       \`, "        @"]),
    drawn(["       @", `Awa ----\`, `         \`, "          @"]),
    drawn(["        @", "Awa ----|", "        @"]),
  )
  expect names(text) == "_, _"
  expect asked(text) is [query] and query.contains("could lead to")
}

// The tests below draw leaders of any shape among other people, and check who gets each name.

// One person's head, name and leader. The strokes run from the name to the head, and the tips are
// the places that the first and the last of them point at, or their own places if they're corners.
data Drawn {
  head: Point,
  name: Text = "",
  letters: List<Point> = [],
  strokes: List<(Point, Char)> = [],
  tips: (Point, Point)? = none,
  hooks: List<Hook> = [],
}

// A slant that ends a level run, as in `--\`. It leads to `tip`, and turns away from `back`.
data Hook { at: Point, shape: Char, tip: Point, back: Point }

// `across` is the way that the run is going, as 1 or -1.
fn draw_hook(edit rng: random.Rng, at: Point, across: Int) -> Hook {
  down = if rng.chance(0.5) { 1 } else { -1 }
  shape = if down == across { '\\' } else { '/' }
  Hook { at, shape, tip: at.moved(down, across), back: at.moved(-down, -across) }
}

// Clockwise from the right, as (down, across, the stroke that goes that way).
const directions: List<(Int, Int, Char)> = [
  (0, 1, '-'),
  (1, 1, '\\'),
  (1, 0, '|'),
  (1, -1, '/'),
  (0, -1, '-'),
  (-1, -1, '\\'),
  (-1, 0, '|'),
  (-1, 1, '/'),
]

// Where a leader may end: short of its tip by two columns, or by a line and a column.
fn in_reach_of(tip: Point) -> List<Point> {
  level = [-2, -1, 0, 1, 2].map(across => tip.moved(0, across))
  level + [-1, 0, 1].flat_map(across => [tip.moved(-1, across), tip.moved(1, across)])
}

fn draw_near(edit rng: random.Rng, tip: Point) -> Point {
  if rng.chance(0.3) { return tip }
  rng.choice(in_reach_of(tip)) else panic("a tip is in its own reach")
}

// Draws up to four straight runs. It turns by 45 degrees with or without a +, and by 90 with one.
// Either end may be a + too, or a hook if it's level.
fn draw_leader(edit rng: random.Rng, number: Int) -> Drawn {
  var name_tip = Point { line: rng.between(26, 38), column: rng.between(32, 56) }
  var at = name_tip, heading = rng.below(8), strokes = List<(Point, Char)>()
  runs = rng.between(1, 4)
  for run in 1..=runs {
    (down, across, shape) = directions[heading]
    for _ in 0..rng.between(if runs == 1 { 1 } else { 2 }, 5) {
      at = at.moved(down, across)
      strokes.push((at, shape))
    }

    if run == runs { break }
    turn = [-2, -1, 1, 2][rng.below(4)]
    heading = (heading + turn).floor_mod(8)
    at = at.moved(down, across)
    strokes.push(
      (at, if turn.abs() == 2 { '+' } else { ['+', shape, directions[heading].2][rng.below(3)] })
    )
  }

  var head_tip = at.moved(directions[heading].0, directions[heading].1), hooks = List<Hook>()
  if rng.chance(0.25) {
    strokes.insert(0, (name_tip, '+'))
  } else if strokes[0].1 == '-' and rng.chance(0.5) {
    hook = draw_hook(edit rng, name_tip, name_tip.column - strokes[0].0.column)
    strokes.insert(0, (hook.at, hook.shape))
    name_tip = hook.tip
    hooks.push(hook)
  }

  if rng.chance(0.25) {
    strokes.push((head_tip, '+'))
  } else if directions[heading].2 == '-' and rng.chance(0.5) {
    hook = draw_hook(edit rng, head_tip, directions[heading].1)
    strokes.push((hook.at, hook.shape))
    head_tip = hook.tip
    hooks.push(hook)
  }

  width = rng.between(1, 6)
  start = draw_near(edit rng, name_tip).moved(0, -rng.below(width))
  Drawn {
    head: draw_near(edit rng, head_tip),
    name: one_letter_name(number).repeat(width),
    letters: List.filled_by(width, offset => start.moved(0, offset)),
    strokes,
    tips: (name_tip, head_tip),
    hooks,
  }
}

// Draws someone right by another's name, leader or head, who may have a name beside them.
fn draw_bystander(edit rng: random.Rng, number: Int, by_whom: Drawn) -> Drawn {
  cells = by_whom.cells() + by_whom.hooks.map(hook => hook.back)
  head = cells[rng.below(cells.size)].moved(rng.between(-1, 1), rng.between(-2, 2))
  if rng.chance(0.6) { return Drawn { head } }
  Drawn { head, name: one_letter_name(number), letters: [head.moved(0, 1)] }
}

fn Drawn.cells(self) -> List<Point> { @letters + @strokes.map(((at, _)) => at) + [@head] }

fn model_distance(a: Point, b: Point) -> Int {
  (a.column - b.column).pow(2) + (2 * (a.line - b.line)).pow(2)
}

fn is_nearer(target: [Point], than: [Point], to: Point) -> Bool {
  target.any(own => than.all(other => model_distance(own, to) < model_distance(other, to)))
}

// True if a stroke points at the place. A corner points every way.
fn points_at(stroke: (Point, Char), place: Point) -> Bool {
  (at, own) = stroke
  directions.any(((down, across, shape)) => {
    at.moved(down, across) == place and (own == shape or (own == '+' and shape is '-' | '|'))
  })
}

// True if the leader doesn't run into itself, and its name and head are each nearest to one tip.
fn Drawn.is_legible(self) -> Bool {
  cells = @cells()
  if Set.of(cells).size < cells.size { return false }
  (name_tip, head_tip) = @tips else return true
  path = @strokes.map(((at, _)) => at)
  for i, stroke in @strokes {
    for j, at in path {
      if (i - j).abs() > 1 and points_at(stroke, at) { return false }
    }
  }

  is_nearer(@letters, than: [@head], to: name_tip)
    and is_nearer([@head], than: @letters, to: head_tip)
}

// The other may be as close as it likes, if it isn't pointed at or mistaken for this one's own.
fn Drawn.is_clear_of(self, other: Drawn) -> Bool {
  theirs = other.cells()
  if @cells().any(at => theirs.has(at)) { return false }
  if @letters.any(
    a => other.letters.any(b => a.line == b.line and (a.column - b.column).abs() <= 2)
  ) {
    return false
  }

  (name_tip, head_tip) =
    @tips else return @letters.all(at => is_nearer([@head], than: [other.head], to: at))
  corners = other.strokes.filter(((_, shape)) => shape == '+').map(((at, _)) => at)
  is_nearer(@letters, than: theirs, to: name_tip)
    and is_nearer([@head], than: theirs, to: head_tip)
    and not @strokes.any(stroke => if stroke.1 == '+' {
      corners.any(at => points_at(stroke, at))
    } else {
      theirs.any(
        at => points_at(stroke, at)
          and not @hooks.any(hook => hook.at == stroke.0 and hook.back == at)
      )
    })
}

fn Drawn.fits_among(self, others: [Drawn]) -> Bool {
  @is_legible() and others.all(other => @is_clear_of(other) and other.is_clear_of(self))
}

// The first person always has a leader.
fn draw_people(edit rng: random.Rng) -> List<Drawn> {
  var people = List<Drawn>()
  while people.is_empty() {
    first = draw_leader(edit rng, 0)
    if first.is_legible() { people.push(first) }
  }

  for number in 1..=rng.below(40) {
    with_leaders = people.filter(person => person.tips is not none)
    next = if rng.chance(0.5) {
      draw_leader(edit rng, number)
    } else {
      draw_bystander(edit rng, number, with_leaders[rng.below(with_leaders.size)])
    }

    if next.fits_among(people) { people.push(next) }
  }

  people
}

fn type_out(people: [Drawn]) -> Text {
  var canvas = Canvas {}
  for person in people {
    canvas.write(person.head, "@")
    if person.letters.first() is some(start) { canvas.write(start, person.name) }
    for (at, shape) in person.strokes { canvas.write(at, "{shape}") }
  }

  canvas.typed()
}

fn names_by_head(named: naming.Naming) -> Map<Point, Text> {
  Map.of(named.people, person => (person.head.at, "{person.name() else ""}"))
}

test "each name on a leader reaches its own head, and nothing is queried" (seed: u64) {
  var rng = random.new(seed)
  people = draw_people(edit rng)
  named = naming.attach(sketch.read(type_out(people)))
  expect named.queries == []
  expect names_by_head(named) == Map.of(people, person => (person.head, person.name))
}

test "a leader that ends equally near two heads names neither, and spoils no other" (seed: u64) {
  var rng = random.new(seed)
  people = draw_people(edit rng)
  for index, torn in people {
    (name_tip, head_tip) = torn.tips else continue
    others = people[..index] + people[index + 1..]
    for head in in_reach_of(head_tip) {
      rival = Drawn { head }
      is_tie = model_distance(rival.head, head_tip) == model_distance(torn.head, head_tip)
        and not torn.cells().has(rival.head)
        and is_nearer(torn.letters, than: [rival.head], to: name_tip)
      if not is_tie or not rival.fits_among(others) { continue }

      named = naming.attach(sketch.read(type_out(people + [rival])))
      expect named.queries is [:forked(label, _)] and label.text == torn.name
      expect names_by_head(named)
        == Map.of(others + [rival, Drawn { head: torn.head }], person => (person.head, person.name))
      return
    }
  }
}

// The leader's own head is taken away, and another is tried in many places along it.
test "a leader names no head but one that's in reach of its tip, however it bends" (seed: u64) {
  var rng = random.new(seed)
  leader = draw_leader(edit rng, 0)
  if not leader.is_legible() { return }
  (name_tip, head_tip) = leader.tips else panic("it has a leader")
  path = leader.strokes.map(((at, _)) => at)
  pointed_at = leader.strokes.flat_map(
    stroke => in_reach_of(stroke.0).filter(place => points_at(stroke, place))
  )
  nearby = path.map(at => at.moved(rng.between(-2, 2), rng.between(-3, 3)))
  for head in Set.of(pointed_at + nearby + leader.hooks.flat_map(hook => in_reach_of(hook.back))) {
    is_elsewhere = not (path + leader.letters + in_reach_of(head_tip)).has(head)
      and is_nearer(leader.letters, than: [head], to: name_tip)
    if not is_elsewhere { continue }

    named = naming.attach(sketch.read(type_out([Drawn { ..leader, head }])))
    expect named.queries is [:dead_end(label)] and label.text == leader.name
    expect names_by_head(named).values() == [""]
  }
}
