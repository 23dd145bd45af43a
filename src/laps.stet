// Finds the heads that were put in a row, but may be children on laps who weren't marked *.
import ./geometry { Point }
import ./queries { Query }
import ./rows { Row }
import ./sketch { Head }

// A sketch can't tell a child on a lap from someone who's in the next row, so each is a query.
pub fn list_queries(heads: [Head], sketched_rows: [Row]) -> List<Query> {
  // They're about just the heads that are in doubt, once each and in the same order.
  claim result == heads
    .filter(head => is_in_doubt(head, heads, sketched_rows))
    .map(head => Query.on_lap(head.at))

  unheld = Set.of(heads.filter(head => not head.is_held).map(head => head.at))
  in_rows = Set.of(sketched_rows.flat_map(row => row.heads))
  var doubtful = List<Query>()
  for index, head in heads {
    invariant doubtful
      == heads[..index]
        .filter(done => is_in_doubt(done, heads, sketched_rows))
        .map(done => Query.on_lap(done.at))

    // The two sets say the same as the lists that they were made from.
    prove in_rows.has(head.at) == any row in sketched_rows { row.heads.has(head.at) }
    prove (any other: Point { unheld.has(other) and is_right_below(head.at, other) })
      == any upper in heads { not upper.is_held and is_right_below(head.at, upper.at) }

    if not head.is_held and in_rows.has(head.at) and is_below_any(head.at, unheld) {
      doubtful.push(:on_lap(head.at))
    }
  }

  doubtful
}

spec fn is_in_doubt(lower: Head, heads: [Head], sketched_rows: [Row]) -> Bool {
  not lower.is_held
    and (any row in sketched_rows { row.heads.has(lower.at) })
    and any upper in heads { not upper.is_held and is_right_below(lower.at, upper.at) }
}

spec fn is_right_below(lower: Point, upper: Point) -> Bool {
  lower.line == upper.line + 1 and -2 <= lower.column - upper.column <= 2
}

fn is_below_any(at: Point, others: Set<Point>) -> Bool {
  claim result == any other: Point { others.has(other) and is_right_below(at, other) }

  at.places_right_above().any(place => others.has(place))
}
