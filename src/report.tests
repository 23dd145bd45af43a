import ./view { Span }

const family = """
  Sy @     Ba @     Ly @

  Awa @    Oumou @     @ Fanta
      * Ali
  """

fn caption_of(typed: Str, view: View) -> Text { make(typed, view).text.cut_text("\n\n").0 }

fn columns(first: Int, last: Int) -> View { View { columns: Span { first, last } } }

test "a mirror reverses each row and each side" {
  expect caption_of(family, View { is_mirrored: true }) == """
    Back row, left to right: Ly, Ba, Sy.
    Front row, left to right: Fanta, Oumou, Awa.
    In front of Awa: Ali.
    """
  expect caption_of("Sy @ *", View { is_mirrored: true })
    == "Pictured: Sy.\nTo the left of Sy: [unidentified]."
}

test "a crop keeps heads on its edge, and their names from beyond it" {
  expect caption_of(family, columns(13, 22)) == """
    Back row, left to right: Ba, Ly.
    Front row, left to right: Oumou, Fanta.
    """
  expect caption_of(family, columns(14, 21)) == "Pictured: Oumou."
}

test "a crop is in the sketch's columns, even when the print is mirrored" {
  expect caption_of(family, View { ..columns(1, 13), is_mirrored: true })
    == "Back row, left to right: Ba, Sy.\nFront row: Awa.\nIn front of Awa: Ali."
}

test "rows are titled by what's left" {
  expect caption_of(family, View { lines: Span { first: 2 } })
    == "Left to right: Awa, Oumou, Fanta.\nIn front of Awa: Ali."
  expect caption_of(family, View { lines: Span { first: 4 } }) == "Pictured: Ali."
}

test "nobody is described by someone who's cropped away" {
  expect caption_of("Sy @       @ Ba\n     * Ali", columns(5, 20))
    == "Pictured: Ba.\nIn front and to the left of Ba: Ali."
}

test "cropping away one of two heads doesn't settle a tie" {
  expect caption_of("@ Awa @", columns(1, 5)) == "Pictured: [unidentified]."
  expect make("@ Awa @", columns(1, 5)).queries.size == 1
}
