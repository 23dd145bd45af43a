// All that can be in doubt in a sketch, and the words in which each doubt is queried.
import ./geometry { Point }
import ./sketch { Label }

pub type Query =
  | torn(Label, List<Point>)     // The name is equally close to these heads.
  | adrift(Label)                // The name is beside no head.
  | forked(Label, List<Point>)   // The name's leader goes to all of these heads.
  | dead_end(Label)              // The name's leader goes to no head.
  | tangled(Label)               // The name is on several leaders, or shares its leader.
  | unlabeled(Point)             // The leader that starts here has no name.
  | crowded(Point, List<Label>)  // All of these names are for one head.
  | on_lap(Point)                // This head is in a found row, but is right below another.
  | unlisted(Point)              // This head is in no stated row.
  | out_of_order(Int, Int)       // The first line's row is drawn behind the second's.

pub spec fn is_about(query: Query, label: Label) -> Bool {
  match query {
    :torn(asked, _) | :forked(asked, _) | :adrift(asked) | :dead_end(asked) | :tangled(asked) =>
      asked == label
    :crowded(_, rivals) => rivals.has(label)
    :unlabeled(_) | :on_lap(_) | :unlisted(_) | :out_of_order(_, _) => false
  }
}

// The names that the query is about.
pub fn Query.labels(self) -> List<Label> {
  claim every label: Label { result.has(label) == is_about(self, label) }

  match self {
    :torn(label, _) | :forked(label, _) | :adrift(label) | :dead_end(label) | :tangled(label) => [
      label,
    ]
    :crowded(_, rivals) => rivals
    :unlabeled(_) | :on_lap(_) | :unlisted(_) | :out_of_order(_, _) => []
  }
}

pub fn Query.message(self) -> Text {
  match self {
    :torn(label, heads) => "{quote(label)} is equally close to {list_heads(heads)}. Which is it?"
    :adrift(label) => "{quote(label)} isn't beside any head. Whose name is it?"
    :forked(label, heads) =>
      "the leader from {quote(label)} could lead to {list_heads(heads)}. Which is it?"
    :dead_end(label) => "the leader from {quote(label)} reaches no head. Whose name is it?"
    :tangled(label) => "{quote(label)} shares a leader, or has more than one. Whose name is it?"
    :unlabeled(start) => "the leader at {start.describe()} reaches no name. Which is it for?"
    :crowded(head, labels) => {
      names = labels.map(label => quote(label)).join(" and ")
      "the head at {head.describe()} is named {names}. Which is right?"
    }
    :on_lap(head) =>
      "the head at {head.describe()} is right below another. If it's a child who's held, mark it "
        + "*. If not, leave a clear line between them."
    :unlisted(head) =>
      "the head at {head.describe()} is in no stated row. Add it to one, or mark it *."
    :out_of_order(line, previous_line) =>
      "the row on line {line} is drawn behind the one on line {previous_line}. State rows from the "
        + "back."
  }
}

fn list_heads(heads: [Point]) -> Text {
  "the heads at " + heads.map(head => head.describe()).join(" and at ")
}

fn quote(label: Label) -> Text { "\"{label.text}\" ({label.at.describe()})" }
