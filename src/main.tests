// These tests run the real main on a simulated machine.
import server/scenarios { CommandResult, run_command, start_command, write_file }

fn with_tool(scene: fn()) {
  scenarios.run(main, autostart: false, files: [("pair", "@ Sy  @ Ba\n")], scene)
}

test "the sketch comes from a file or from standard input" with scenarios {
  with_tool(() => {
    expected = CommandResult {
      stdout: "Left to right: Sy, Ba.\n\nKey\n\n  1     2\n\n1  Sy\n2  Ba\n",
    }

    expect run_command("pair") == expected
    expect run_command("", input: "@ Sy  @ Ba") == expected
    expect run_command("-", input: "@ Sy  @ Ba") == expected
  })
}

test "a query leaves a placeholder, and exits with 1" with scenarios {
  with_tool(() => {
    expect run_command("", input: "@ Sy @ Ba") == CommandResult {
      exit_code: 1,
      stdout: "Left to right: [unidentified], Ba.\n\nKey\n\n  1    2\n\n1  [unidentified]\n2  Ba\n",
      stderr: "query: \"Sy\" (line 1, column 3) is equally close to the heads at line 1, column 1 "
        + "and at line 1, column 6. Which is it?\n",
    }
  })
}

test "every query is printed, even for a part that's cropped away" with scenarios {
  with_tool(() => {
    result = run_command("--lines 1-1", input: "@ Ly\n\n\n@ Sy @\n\n\nBa")
    expect result.exit_code == 1 and result.stdout.starts_with("Pictured: Ly.\n")
    expect result.stderr.lines().map(line => "{line.cut('(').0}")
      == ["query: \"Sy\" ", "query: \"Ba\" "]
  })
}

const wedding: [u8] = embed "../examples/wedding.txt"

test "the example in README.md has the captions that it shows" with scenarios {
  with_tool(() => {
    write_file("wedding", wedding)
    whole = run_command("wedding")
    expect whole.exit_code == 0
    expect whole.stdout.cut_text("\n\n").0 == """
      Back row, left to right: Oumar Sy, Seydou Keïta, [unidentified], Modibo, Bakary.
      Front row, left to right: Kadiatou, Nana, Awa Traoré, Fanta, Marie-Ange.
      In front of Awa Traoré: Ali.
      """
    expect run_command("wedding --columns 12-40 --mirror").stdout.cut_text("\n\n").0 == """
      Back row, left to right: [unidentified], Seydou Keïta.
      Front row, left to right: Fanta, Awa Traoré, Nana.
      In front of Awa Traoré: Ali.
      """
  })
}

fn refused(message: Str) -> CommandResult {
  CommandResult { exit_code: 2, stderr: "caption: {message}\n" }
}

test "a sketch that can't be read prints no caption, and exits with 2" with scenarios {
  with_tool(() => {
    write_file("latin", [u8('@'), 0xe9])
    expect run_command("latin") == refused("the sketch isn't UTF-8 text")
    expect run_command("missing") == refused("\"missing\": no such file or folder")
    expect run_command("") == refused("the sketch has no heads. Mark each one with @")
  })
}

test "options crop and mirror the print" with scenarios {
  with_tool(() => {
    expect run_command("pair --mirror").stdout.starts_with("Left to right: Ba, Sy.\n")
    expect run_command("pair --columns -6").stdout.starts_with("Pictured: Sy.\n")
    expect run_command("pair --columns 7- --lines 1-1").stdout.starts_with("Pictured: Ba.\n")
    expect run_command("pair --lines 2-") == refused("the crop leaves nobody in the print")
    expect run_command("pair --columns 9-3").exit_code == 2
  })
}

test "a reader that goes away ends the tool with 141" with scenarios {
  with_tool(() => {
    process = start_command("pair")
    process.close_output()
    expect process.wait_for_exit(1m) == 141
  })
}
