// These tests run the real main on a simulated machine, to check its input, options and exit codes.
// A rule's own tests are with its module, and those that run the command use the two helpers here.
import server/scenarios { CommandResult, run_command, start_command, write_file }

pub fn with_tool(scene: fn()) {
  scenarios.run(main, autostart: false, files: [("pair", "@ Sy  @ Ba\n")], scene)
}

pub fn refused(message: Str) -> CommandResult {
  CommandResult { exit_code: 2, stderr: "caption: {message}\n" }
}

test "the sketch comes from a file or from standard input" with scenarios {
  with_tool(() => {
    expected = CommandResult {
      stdout: "Left to right: Sy, Ba.\n\nKey\n\n  1     2\n\n1  Sy\n2  Ba\n",
    }

    expect run_command("pair") == expected
    expect run_command("", input: "@ Sy  @ Ba") == expected
    expect run_command("-", input: "@ Sy  @ Ba") == expected
  })
}

test "a query leaves a placeholder, and exits with 1" with scenarios {
  with_tool(() => {
    expect run_command("", input: "@ Sy @ Ba") == CommandResult {
      exit_code: 1,
      stdout: "Left to right: [unidentified], Ba.\n\nKey\n\n  1    2\n\n1  [unidentified]\n2  Ba\n",
      stderr: "query: \"Sy\" (line 1, column 3) is equally close to the heads at line 1, column 1 "
        + "and at line 1, column 6. Which is it?\n",
    }
  })
}

const wedding: [u8] = embed "../examples/wedding.txt"

test "the example in README.md has the captions that it shows" with scenarios {
  with_tool(() => {
    write_file("wedding", wedding)
    whole = run_command("wedding")
    expect whole.exit_code == 0
    expect whole.stdout.cut_text("\n\n").0 == """
      Back row, left to right: Oumar Sy, Seydou Keïta, [unidentified], Modibo, Bakary.
      Front row, left to right: Kadiatou, Nana, Awa Traoré, Fanta, Marie-Ange.
      In front of Awa Traoré: Ali.
      """
    expect run_command("wedding --columns 12-40 --mirror").stdout.cut_text("\n\n").0 == """
      Back row, left to right: [unidentified], Seydou Keïta.
      Front row, left to right: Fanta, Awa Traoré, Nana.
      In front of Awa Traoré: Ali.
      """
  })
}

test "a sketch that can't be read prints no caption, and exits with 2" with scenarios {
  with_tool(() => {
    write_file("latin", [u8('@'), 0xe9])
    expect run_command("latin") == refused("the sketch isn't UTF-8 text")
    expect run_command("missing") == refused("\"missing\": no such file or folder")
    expect run_command("") == refused("the sketch has no heads. Mark each one with @")
  })
}

test "a row that begins with # is refused, and isn't taken for a note" with scenarios {
  with_tool(() => {
    expect run_command("", input: "  @ Sy      @ Ba\n\n\n#3 @      @ Awa      @ Ami\n") == refused(
      "line 4, column 1: this note holds a head. Remove the #, or start the line with \"# \""
    )
  })
}

test "a dotted leader is refused, but initials and harmless notes aren't" with scenarios {
  with_tool(() => {
    expect run_command("", input: "Awa.....@       @ Ba\n")
      == refused("line 1, column 1: \"Awa.....\" has a run of dots. Draw a leader with -")
    expect run_command("", input: "# Sitting @ noon\n  #2 of 3\n@ J. P. Koné     @ Ba Jr.\n")
      == CommandResult {
        stdout: """
          Left to right: J. P. Koné, Ba Jr.

          Key

            1                2

          1  J. P. Koné
          2  Ba Jr.

          """,
      }
  })
}

test "a name that's partly known is printed" with scenarios {
  with_tool(() => {
    expect run_command("", input: "@ ? Traoré     @ Awa ?     @ ?\n") == CommandResult {
      stdout: """
        Left to right: ? Traoré, Awa ?, [unidentified].

        Key

          1              2           3

        1  ? Traoré
        2  Awa ?
        3  [unidentified]

        """,
    }
  })
}

test "a reader that goes away ends the tool with 141" with scenarios {
  with_tool(() => {
    process = start_command("pair")
    process.close_output()
    expect process.wait_for_exit(1m) == 141
  })
}

test "a row line that doesn't single out a head is refused" with scenarios {
  with_tool(() => {
    expect run_command("", input: "@ Ba      @ Awa     @ Ba\n= Ba; Awa; 1/21\n")
      == refused("line 2: \"Ba\" is the name of several heads. Give a place as line/column")
    expect run_command(
      "",
      input: "@ Sy      @ Awa\n\n\n@ Ly      @ Ami\n= Sy; Awa\n= Ly; Ami; 1/11\n",
    ) == refused("line 6: \"1/11\" is a head that's already listed")
  })
}

test "a row that's stated out of order is kept there, and queried" with scenarios {
  with_tool(() => {
    expect run_command("", input: "@ Awa     @ Ami\n\n\n@ Sy      @ Ly\n= Sy; Ly\n= Awa; Ami\n")
      == CommandResult {
        exit_code: 1,
        stdout: """
          Back row, left to right: Sy, Ly.
          Front row, left to right: Awa, Ami.

          Key

            3         4


            1         2

          1  Sy   back row
          2  Ly   back row
          3  Awa  front row
          4  Ami  front row

          """,
        stderr: "query: the row on line 6 is drawn behind the one on line 5. State rows from the "
          + "back.\n",
      }
  })
}

const curves = """
  @ Sy                                    @ Ly
            @ Awa     @ Ba      @
  Nana @                                       @ Ami
                 @ Ba      @ Sira    @ Bo
                           * Ali

  """

test "stated rows replace those that would be found, and have their tags" with scenarios {
  with_tool(() => {
    row_lines = "= standing: Sy; Awa; 2/21; 2/31; Ly\n= seated: Ami; Nana; 4/16; Sira; Bo;\n"
    expect run_command("", input: curves + row_lines) == CommandResult {
      stdout: """
        Back row, standing, left to right: Sy, Awa, Ba, [unidentified], Ly.
        Front row, seated, left to right: Nana, Ba, Sira, Bo, Ami.
        In front of Sira: Ali.

        Key

          1                                       5
                    2         3         4
               6                                       10
                         7         8         9
                                   11

         1  Sy              back row, standing
         2  Awa             back row, standing
         3  Ba              back row, standing
         4  [unidentified]  back row, standing
         5  Ly              back row, standing
         6  Nana            front row, seated
         7  Ba              front row, seated
         8  Sira            front row, seated
         9  Bo              front row, seated
        10  Ami             front row, seated
        11  Ali             in front of Sira

        """,
    }
  })
}

test "the tag of a print's only row stands alone" with scenarios {
  with_tool(() => {
    row_lines = "= Sy; Awa; 2/21; 2/31; Ly\n= élèves: Ami; Nana; 4/16; Sira; Bo;\n"
    expect run_command("--lines 3- --mirror", input: curves + row_lines) == CommandResult {
      stdout: """
        Élèves, left to right: Ami, Bo, Sira, Ba, Nana.
        In front of Sira: Ali.

        Key

          1                                       5
                    2         3         4
                              6

        1  Ami   élèves
        2  Bo    élèves
        3  Sira  élèves
        4  Ba    élèves
        5  Nana  élèves
        6  Ali   in front of Sira

        """,
    }
  })
}

test "an @ that's in no stated row is between rows, and is queried for that alone" with scenarios {
  with_tool(() => {
    typed = """
                  @ Awa       @ Ami
      @ Sy    Ali @                       @ Ly
      = seated: Sy; Awa; Ami; Ly

      """
    expect run_command("", input: typed) == CommandResult {
      exit_code: 1,
      stdout: """
        Seated, left to right: Sy, Awa, Ami, Ly.
        In front of Awa: Ali.

        Key

                      2           3
          1           5                       4

        1  Sy   seated
        2  Awa  seated
        3  Ami  seated
        4  Ly   seated
        5  Ali  in front of Awa

        """,
      stderr: "query: the head at line 2, column 13 is in no stated row. Add it to one, or mark it "
        + "*.\n",
    }
  })
}

test "row lines may come first, and a tag is part of a description" with scenarios {
  with_tool(() => {
    typed = """
      = Awa; Ami
      = seated: Sy; 4/11
      @ Awa     @ Ami
      @ Sy      @
                * Ali

      """
    expect run_command("", input: typed) == CommandResult {
      stdout: """
        Back row, left to right: Awa, Ami.
        Front row, seated, left to right: Sy, [unidentified].
        In front of the unidentified person (front row, seated, 2nd from left): Ali.

        Key

          1         2
          3         4
                    5

        1  Awa             back row
        2  Ami             back row
        3  Sy              front row, seated
        4  [unidentified]  front row, seated
        5  Ali             in front of the unidentified person (front row, seated, 2nd from left)

        """,
    }
  })
}

test "--rows prints the rows as row lines, with the caption's queries" with scenarios {
  with_tool(() => {
    expect run_command("--rows", input: curves)
      == CommandResult { stdout: "= Nana; Awa; 2/21; 2/31; Ly\n= 4/16; Sira; Bo; Ami\n" }

    typed = "@ Sy @ Ba    @\n= seated : 1/6; 1/1"
    expect run_command("--rows", input: typed) == CommandResult {
      exit_code: 1,
      stdout: "= seated: 1/1; Ba\n",
      stderr: run_command("", input: typed).stderr,
    }

    expect run_command("--rows", input: "@\n=") == refused("line 2: this row has nobody in it")
  })
}

test "--rows is refused with a crop or a mirror" with scenarios {
  with_tool(() => {
    for option in ["--mirror", "--columns 1-", "--lines 1-1"] {
      expect run_command("pair --rows {option}")
        == refused("--rows can't be used with a crop or --mirror (see --help)")
    }
  })
}

test "a note that holds a line break is refused, and doesn't swallow the row after it"
    with scenarios {
  with_tool(() => {
    expect run_command("", input: "# note\u{2028}@ Sy      @ Ba\n\n\n@ Awa     @ Ami\n")
      == refused("line 1, column 7: U+2028 has no meaning in a sketch")
  })
}
