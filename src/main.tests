// These tests run the real main on a simulated machine.
import server/scenarios { CommandResult, run_command }

fn with_tool(scene: fn()) {
  scenarios.run(main, autostart: false, files: [("bar", "#V.\n")], scene)
}

test "a model is read from a file, or from standard input" with scenarios {
  with_tool(() => {
    expect run_command("bar").stdout
      .starts_with("The model is 3 wide, 1 deep and 1 high, with 2 cubes (1 visible).\n")
    expect run_command("-", input: "#V.\n") == run_command("bar")
  })
}

test "a mistake in the model exits with 1, and says where it is" with scenarios {
  with_tool(() => {
    for (input, message) in [
      ("", "the model has no layers"),
      ("#x", "line 1, column 2: expected #, V or ."),
      ("##\n#", "line 2: this row has 1 cell, but the first has 2"),
      ("#\n\n#\n#", "line 3: this layer has 2 rows, but the first has 1"),
    ] {
      expect run_command("-", input: input)
        == CommandResult { exit_code: 1, stderr: "drain: {message}\n" }
    }
  })
}

test "a file that can't be read exits with 2" with scenarios {
  with_tool(() => {
    expect run_command("x")
      == CommandResult { exit_code: 2, stderr: "drain: \"x\": no such file or folder\n" }
  })
}
