// These tests run the real main on a simulated machine.
import server/scenarios { CommandResult, run_command, start_command, write_file }

fn with_tool(scene: fn()) {
  scenarios.run(main, autostart: false, files: [("pair", "@ Sy  @ Ba\n")], scene)
}

test "the sketch comes from a file or from standard input" with scenarios {
  with_tool(() => {
    expected = CommandResult {
      stdout: "Left to right: Sy, Ba.\n\nKey\n\n  1     2\n\n1  Sy\n2  Ba\n",
    }

    expect run_command("pair") == expected
    expect run_command("", input: "@ Sy  @ Ba") == expected
    expect run_command("-", input: "@ Sy  @ Ba") == expected
  })
}

test "a query leaves a placeholder, and exits with 1" with scenarios {
  with_tool(() => {
    expect run_command("", input: "@ Sy @ Ba") == CommandResult {
      exit_code: 1,
      stdout: "Left to right: [unidentified], Ba.\n\nKey\n\n  1    2\n\n1  [unidentified]\n2  Ba\n",
      stderr: "query: \"Sy\" (line 1, column 3) is equally close to the heads at line 1, column 1 "
        + "and at line 1, column 6. Which is it?\n",
    }
  })
}

fn refused(message: Str) -> CommandResult {
  CommandResult { exit_code: 2, stderr: "caption: {message}\n" }
}

test "a sketch that can't be read prints no caption, and exits with 2" with scenarios {
  with_tool(() => {
    write_file("latin", [u8('@'), 0xe9])
    expect run_command("latin") == refused("the sketch isn't UTF-8 text")
    expect run_command("missing") == refused("\"missing\": no such file or folder")
    expect run_command("") == refused("the sketch has no heads. Mark each one with @")
  })
}

test "options crop and mirror the print" with scenarios {
  with_tool(() => {
    expect run_command("pair --mirror").stdout.starts_with("Left to right: Ba, Sy.\n")
    expect run_command("pair --columns -6").stdout.starts_with("Pictured: Sy.\n")
    expect run_command("pair --columns 7- --lines 1-1").stdout.starts_with("Pictured: Ba.\n")
    expect run_command("pair --lines 2-") == refused("the crop leaves nobody in the print")
    expect run_command("pair --columns 9-3").exit_code == 2
  })
}

test "a reader that goes away ends the tool with 141" with scenarios {
  with_tool(() => {
    process = start_command("pair")
    process.close_output()
    expect process.wait_for_exit(1m) == 141
  })
}
