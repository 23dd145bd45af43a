// Tests of the query about an @ that may be a child on a lap. rows.tests has those of who is found
// to be between rows.
import random
import server/scenarios { CommandResult, run_command }
import ./canvas { Canvas }
import ./main { with_tool }
import ./output { entries_in_key, numbers_in_plan }
import ./report { make }
import ./view { View, columns }

test "an @ that may be on a lap is queried if it's put in a row, whatever the print"
    with scenarios {
  with_tool(() => {
    curved = """
                  @ Awa       @ Ami
      @ Sy    Ali @                       @ Ly
      """
    query = "query: the head at line 2, column 13 is right below another. If it's a child who's "
      + "held, mark it *. If not, leave a clear line between them.\n"
    expect run_command("", input: curved) == CommandResult {
      exit_code: 1,
      stdout: """
        Back row, left to right: Awa, Ami, Ly.
        Front row, left to right: Sy, Ali.

        Key

                      1           2
          4           5                       3

        1  Awa  back row
        2  Ami  back row
        3  Ly   back row
        4  Sy   front row
        5  Ali  front row

        """,
      stderr: query,
    }

    expect run_command("--columns 20- --mirror", input: curved) == CommandResult {
      exit_code: 1,
      stdout: "Left to right: Ly, Ami.\n\nKey\n\n              2\n  1\n\n1  Ly\n2  Ami\n",
      stderr: query,
    }

    marked = run_command("", input: curved.replace("Ali @", "Ali *"))
    expect marked.exit_code == 0
    expect marked.stdout.starts_with("Left to right: Sy, Awa, Ami, Ly.\nIn front of Awa: Ali.\n")
  })
}

test "an @ on a lap isn't queried if it's found to be between rows" with scenarios {
  with_tool(() => {
    straight = """
      @ Sy        @ Awa       @ Ami
              Ali @
      """
    expect run_command("", input: straight) == CommandResult {
      stdout: """
        Left to right: Sy, Awa, Ami.
        In front of Awa: Ali.

        Key

          1           2           3
                      4

        1  Sy
        2  Awa
        3  Ami
        4  Ali  in front of Awa

        """,
    }
  })
}

// Packs unnamed heads so tightly that many are right below others, and many just miss that.
fn draw_huddle(edit rng: random.Rng) -> Canvas {
  var canvas = Canvas {}
  for _ in 0..rng.between(2, 14) {
    at = Point { line: rng.between(1, 5), column: rng.between(1, 20) }
    canvas.write(at, if rng.chance(0.8) { "@" } else { "*" })
  }

  canvas
}

// Reads from the key whether each head is in a row, in reading order. Anyone who isn't is described
// by someone else, and here nobody has a name.
fn are_in_rows(printed: Str) -> List<Bool> {
  places = Map.of(entries_in_key(printed), entry => (entry.number, entry.place))
  numbers_in_plan(printed).map(number => {
    place = places.get(number) else panic("each number has an entry")
    not place.contains("unidentified")
  })
}

test "just each @ that's right below another and in a row is queried, last, whatever the print" (
  seed: u64,
  is_cropped: Bool,
  is_mirrored: Bool,
) {
  var rng = random.new(seed)
  canvas = draw_huddle(edit rng)
  heads = canvas.cells.keys().sorted_by(at => (at.line, at.column))
  unheld = heads.filter(at => canvas.cells.get(at) == '@')

  // A far name and a far leader make the other queries.
  typed = "{canvas.typed()}\n\n\n\nSy\n\n\n\n---"
  is_in_row = are_in_rows(make(typed, View {}).text)
  var expected = List<Text>()
  for index, at in heads {
    is_below = unheld.any(
      other => other.line == at.line - 1 and at.column - 2 <= other.column <= at.column + 2
    )
    if unheld.has(at) and is_below and is_in_row[index] {
      expected.push(
        "the head at line {at.line}, column {at.column} is right below another. If it's a child "
          + "who's held, mark it *. If not, leave a clear line between them."
      )
    }
  }

  kept = heads[rng.below(heads.size)].column
  view = View { ..if is_cropped { columns(kept, kept + 2) } else { View {} }, is_mirrored }
  queries = make(typed, view).queries
  expect queries[0].starts_with("\"Sy\"") and queries[1].starts_with("the leader")
  expect queries[2..] == expected
}
