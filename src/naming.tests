import ./sketch

// The name of each head in reading order, with _ for none.
pub fn names(text: Str) -> Text {
  attach(sketch.read(text)).people.map(person => person.name() else "_").join(", ")
}

pub fn asked(text: Str) -> List<Text> {
  attach(sketch.read(text)).queries.map(query => query.message())
}

test "a name may be on any side of its head" {
  text = each("@ Awa", "Awa @", "Awa\n @", " @\nAwa", "@    Awa", "@\n\nAwa")
  expect names(text) == "Awa"
  expect asked(text).is_empty()
}

test "a name goes to the nearer head" {
  expect names("@ Awa Traoré  @ Sy  @ ?  @") == "Awa Traoré, Sy, _, _"
}

test "a tie is queried, even if the other head has a name" {
  expect names("@ Awa @ Sy") == "_, Sy"
  expect asked("@ Awa @ Sy") == [
    "\"Awa\" (line 1, column 3) is equally close to the heads at line 1, column 1 and at "
      + "line 1, column 7. Which is it?",
  ]
}

test "ties count above and below, under a long name, and between a line and two columns" {
  text = each("@\nAwa\n@", "@     @\nAwa Traoré", "  @\n@ Awa")
  expect names(text) == "_, _"
  expect asked(text).size == 1
}

test "a name that's far from every head is queried" {
  expect names(each("@     Awa", "@\n\n\nAwa")) == "_"
  expect asked("@     Awa")
    == ["\"Awa\" (line 1, column 7) isn't beside any head. Whose name is it?"]
}

test "a head with two names gets neither" {
  expect names("Awa @  Sy") == "_"
  expect asked("Awa @  Sy") == [
    "the head at line 1, column 5 is named \"Awa\" (line 1, column 1) and "
      + "\"Sy\" (line 1, column 8). Which is right?",
  ]
}
