import ./sketch

// The name of each head in reading order, with _ for none.
fn names(text: Str) -> Text {
  attach(sketch.read(text)).people.map(person => person.name() else "_").join(", ")
}

fn asked(text: Str) -> List<Text> {
  attach(sketch.read(text)).queries.map(query => query.message())
}

test "a name may be on any side of its head" {
  text = each("@ Awa", "Awa @", "Awa\n @", " @\nAwa", "@    Awa", "@\n\nAwa")
  expect names(text) == "Awa"
  expect asked(text).is_empty()
}

test "a name goes to the nearer head" {
  expect names("@ Awa Traoré  @ Sy  @ ?  @") == "Awa Traoré, Sy, _, _"
}

test "a tie is queried, even if the other head has a name" {
  expect names("@ Awa @ Sy") == "_, Sy"
  expect asked("@ Awa @ Sy") == [
    "\"Awa\" (line 1, column 3) is equally close to the heads at line 1, column 1 and at "
      + "line 1, column 7. Which is it?",
  ]
}

test "ties count above and below, under a long name, and between a line and two columns" {
  text = each("@\nAwa\n@", "@     @\nAwa Traoré", "  @\n@ Awa")
  expect names(text) == "_, _"
  expect asked(text).size == 1
}

test "a name that's far from every head is queried" {
  expect names(each("@     Awa", "@\n\n\nAwa")) == "_"
  expect asked("@     Awa")
    == ["\"Awa\" (line 1, column 7) isn't beside any head. Whose name is it?"]
}

test "a head with two names gets neither" {
  expect names("Awa @  Sy") == "_"
  expect asked("Awa @  Sy") == [
    "the head at line 1, column 5 is named \"Awa\" (line 1, column 1) and "
      + "\"Sy\" (line 1, column 8). Which is right?",
  ]
}

fn drawn(lines: [Str]) -> Text { lines.join("\n") }

const leaders_to_one_head: List<Text> = [
  "Awa--------@",
  "@ -------- Awa",
  "Awa - - - - @",
  drawn(["Awa", " |", " |", " |", " @"]),
  drawn(["    @", "   /", "  /", " /", "Awa"]),
  drawn(["Awa", `  \`, `    \`, `      \`, "       @"]),
  drawn(["Awa", `  \`, `   \`, "   |", "   @"]),
  drawn(["Awa -----+", "         |", "         +----@"]),
  drawn([`Awa -----\`, "          @"]),
]

test "a leader line carries a name to a far head, in any direction" {
  text = each(leaders_to_one_head)
  expect names(text) == "Awa"
  expect asked(text).is_empty()
}

test "a leader wins over a nearer head, and ignores those that it passes" {
  text = drawn(["@ Awa", "   |", "  @|@", "   |", "   @"])
  expect names(text) == "_, _, _, Awa"
  expect asked(text).is_empty()
}

test "leaders side by side stay apart" {
  expect names(drawn(["Sy ---+", "Ba --+|", "     ||", "     @@"])) == "Ba, Sy"
  expect names(drawn(["Sy  Ba  Ly", `  \ |  /`, "   @@ @"])) == "Sy, Ba, Ly"
  expect names(drawn(["Sy ------@", "Ba --------@"])) == "Sy, Ba"
}

test "a leader that ends between two heads is queried" {
  text = drawn([" Awa", "  |", "@   @"])
  expect names(text) == "_, _"
  expect asked(text) == [
    "the leader from \"Awa\" (line 1, column 2) could lead to the heads at line 3, column 1 "
      + "and at line 3, column 5. Which is it?",
  ]
}

test "a broken leader is queried at both ends, and its name isn't given to the head beside it" {
  expect names("@ Awa ---        ---@") == "_, _"
  expect asked("@ Awa ---        ---@") == [
    "the leader from \"Awa\" (line 1, column 3) reaches no head. Whose name is it?",
    "the leader at line 1, column 18 reaches no name. Which is it for?",
  ]
}

test "leaders that cross are queried" {
  text = drawn(["      Sy", "      |", "Ba ---+--- @", "      |", "      @"])
  expect names(text) == "_, _"
  expect asked(text) == [
    "\"Sy\" (line 1, column 7) shares a leader, or has more than one. Whose name is it?",
    "\"Ba\" (line 3, column 1) shares a leader, or has more than one. Whose name is it?",
  ]
}

test "a name on two leaders, or a head that's named both ways, is queried" {
  expect names("@--Awa--@") == "_, _"
  expect names("Sy ---@ Awa") == "_"
  expect asked(each("@--Awa--@", "Sy ---@ Awa")).size == 1
}

test "a leader that stops any shorter than it may is queried" {
  expect names(each("Awa ----  @", drawn(["Awa ----", "         @"]))) == "Awa"
  text =
    each("Awa ----   @", drawn(["Awa ----", "          @"]), drawn(["Awa ----", "", "        @"]))
  expect names(text) == "_"
  expect asked(text)
    == ["the leader from \"Awa\" (line 1, column 1) reaches no head. Whose name is it?"]
}

test "a leader may end at a corner" {
  text = each(drawn(["Awa ------+", "          @"]), drawn(["Awa", " +------@"]))
  expect names(text) == "Awa"
  expect asked(text).is_empty()
}

test "a leader that ends at a corner may stop short like any other" {
  text = drawn(["@  Awa", "      +------@"])
  expect names(text) == "_, Awa"
  expect asked(text).is_empty()
  expect names(drawn(["Awa ------+", "           @"])) == "Awa"
}

test "a leader that ends in a bend leads only onward, past a head, a name or another leader" {
  (text, expected) = each(
    (drawn(["       @", `Awa ----\`, "         @"]), "_, Awa"),
    (drawn(["         @", "Awa ----/", "       @"]), "Awa, _"),
    (drawn(["@", ` \---- Awa`, "  @"]), "Awa, _"),
    (drawn(["  @", " /---- Awa", "@"]), "_, Awa"),
    (drawn(["Awa", `   \--------@`, "    Sy @"]), "Awa, Sy"),
    (drawn([`Sy ------\`, `Ba ---\   @`, "       @"]), "Sy, Ba"),
  )
  expect names(text) == expected
  expect asked(text).is_empty()
}

test "no other bend gives a name to the head that it turns away from" {
  text = each(
    drawn(["       @", `Awa ----\`, `         \`]),
    drawn(["        @", "", `Awa ---- \`]),
    drawn(["       @", "", `Awa ---+\`]),
    drawn(["        @", "Awa ----|", "        |"]),
    drawn(["Awa", " |", "@|", ` \`]),
    drawn(["Awa", `  \`, `   \---`, "    @"]),
    drawn(["Awa", `  \`, "  @-"]),
  )
  expect names(text) == "_"
  expect asked(text) is [query] and query.ends_with("reaches no head. Whose name is it?")
}

test "a leader that touches one head and goes on to another is queried" {
  text = each(
    drawn(["Awa ---@", `       \`, "        @"]),
    drawn(["       @", `Awa ----\`, `         \`, "          @"]),
    drawn(["        @", "Awa ----|", "        @"]),
  )
  expect names(text) == "_, _"
  expect asked(text) is [query] and query.contains("could lead to")
}
