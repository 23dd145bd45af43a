// These tests run the real main on a simulated machine, to check its input, options and exit codes.
// A rule's own tests are with its module, and those that run the command use the two helpers here.
import server/scenarios { CommandResult, run_command, start_command, write_file }

pub fn with_tool(scene: fn()) {
  scenarios.run(main, autostart: false, files: [("pair", "@ Sy  @ Ba\n")], scene)
}

pub fn refused(message: Str) -> CommandResult {
  CommandResult { exit_code: 2, stderr: "caption: {message}\n" }
}

test "the sketch comes from a file or from standard input" with scenarios {
  with_tool(() => {
    expected = CommandResult {
      stdout: "Left to right: Sy, Ba.\n\nKey\n\n  1     2\n\n1  Sy\n2  Ba\n",
    }

    expect run_command("pair") == expected
    expect run_command("", input: "@ Sy  @ Ba") == expected
    expect run_command("-", input: "@ Sy  @ Ba") == expected
  })
}

test "a query leaves a placeholder, and exits with 1" with scenarios {
  with_tool(() => {
    expect run_command("", input: "@ Sy @ Ba") == CommandResult {
      exit_code: 1,
      stdout: "Left to right: [unidentified], Ba.\n\nKey\n\n  1    2\n\n1  [unidentified]\n2  Ba\n",
      stderr: "query: \"Sy\" (line 1, column 3) is equally close to the heads at line 1, column 1 "
        + "and at line 1, column 6. Which is it?\n",
    }
  })
}

const wedding: [u8] = embed "../examples/wedding.txt"

test "the wedding in README.md has the captions that it shows" with scenarios {
  with_tool(() => {
    write_file("wedding", wedding)
    whole = run_command("wedding")
    expect whole.exit_code == 0
    expect whole.stdout.cut_text("\n\n").0 == """
      Back row, left to right: Oumar Sy, Seydou Keïta, [unidentified], Modibo, Bakary.
      Front row, left to right: Kadiatou, Nana, Awa Traoré, Fanta, Marie-Ange.
      In front of Awa Traoré: Ali.
      """
    expect run_command("wedding --columns 12-40 --mirror") == CommandResult {
      stdout: """
        Back row, left to right: [unidentified], Seydou Keïta.
        Front row, left to right: Fanta, Awa Traoré, Nana.
        In front of Awa Traoré: Ali.

        Key

            1           2




          3         4         5
                    6

        1  [unidentified]  back row
        2  Seydou Keïta    back row
        3  Fanta           front row
        4  Awa Traoré      front row
        5  Nana            front row
        6  Ali             in front of Awa Traoré

        """,
    }
  })
}

const guessed: [u8] = embed "../examples/curves.txt"
const corrected: [u8] = embed "../examples/curves-corrected.txt"

test "the curved rows in README.md are guessed and corrected as it shows" with scenarios {
  with_tool(() => {
    write_file("guessed", guessed)
    write_file("corrected", corrected)
    expect run_command("guessed --rows")
      == CommandResult { stdout: "= Nana; Awa; 2/21; 2/31; Ly\n= 4/16; Sira; Bo; Ami\n" }
    result = run_command("corrected")
    expect result.exit_code == 0
    expect result.stdout.cut_text("\n\n").0 == """
      Back row, standing, left to right: Sy, Awa, Ba, [unidentified], Ly.
      Front row, seated, left to right: Nana, Ba, Sira, Bo, Ami.
      In front of Sira: Ali.
      """
  })
}

test "a sketch that can't be read prints no caption, and exits with 2" with scenarios {
  with_tool(() => {
    write_file("latin", [u8('@'), 0xe9])
    expect run_command("latin") == refused("the sketch isn't UTF-8 text")
    expect run_command("missing") == refused("\"missing\": no such file or folder")
    expect run_command("") == refused("the sketch has no heads. Mark each one with @")
  })
}

test "a reader that goes away ends the tool with 141" with scenarios {
  with_tool(() => {
    process = start_command("pair")
    process.close_output()
    expect process.wait_for_exit(1m) == 141
  })
}
