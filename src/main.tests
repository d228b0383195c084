// These tests run the real main on a simulated machine. whole_reports.tests has more of what it
// prints.
import server/scenarios { CommandResult, run_command }
import ./samples { button, knob, stopper }

with scenarios

// It has a thick hidden floor, a hidden cube in its upper wall, and no lid.
const jar = "VVV\nV#V\nVVV\n\nVVV\nV#V\nVVV\n\nVVV\nV.V\nVVV\n\nVVV\nV.#\nVVV\n"

pub fn with_tool(scene: fn()) {
  scenarios.run(main, autostart: false, files: [("bar", "#V.\n"), ("jar", jar)], scene)
}

// Reading the model

test "a model is read from a file, or from standard input" {
  with_tool(() => {
    expect run_command("bar").stdout
      .starts_with("The model is 3 wide, 1 deep and 1 high, with 2 cubes (1 visible) in 1 piece.\n")
    expect run_command("-", input: "#V.\n") == run_command("bar")
  })
}

test "a comment may come first or last, end a row, or have a blank line beside it" {
  plain = "VVV\nV#V\nVVV\n\nVVV\nV.V\nVVV\n\nVVV\nVVV\nVVV\n"
  commented = "; a bead\nVVV\nV#V ; its foot\nVVV\n; the end of the foot\n\nVVV\nV.V\nVVV\n\n"
    + "; the top\nVVV\nVVV\nVVV\n; the end\n"
  with_tool(() => {
    report = run_command("-", input: commented)
    expect report.exit_code == 0 and report == run_command("-", input: plain)
  })
}

// The report, and the options that change it

test "the report compares the orientations, and goes on with the best" {
  expected = """
    The model is 3 wide, 3 deep and 4 high, with 34 cubes (31 visible) in 1 piece.

    Side down  Chambers  Cups  Trapped  Holes  Cubes cut  Still trapped
    bottom            0     1        2      1          2              0
    top               0     0        0      0          0              0  best
    left              0     0        0      0          0              0
    right             0     0        0      0          0              0
    front             0     0        0      0          0              0
    back              0     0        0      0          0              0

    Printed with its top down, it traps no resin, and needs no holes.

    """
  with_tool(() => {
    expect run_command("jar") == CommandResult { stdout: expected }
  })
}

test "a chamber that's visible all over gets no hole" {
  expected = """
    No hole can be made.

    Recounted, the drilled model traps 1 cell of resin:
      A sealed chamber of 1 cell, lowest at layer 2, row 2, column 2.
    Any straight hole sideways or down from there to a place that drains would
    cut a visible cube, split the model or remove a whole piece.
    """
  bead = "VVV\nVVV\nVVV\n\nVVV\nV.V\nVVV\n\nVVV\nVVV\nVVV\n"
  with_tool(() => {
    expect run_command("-", input: bead).stdout.contains(expected)
  })
}

test "--down chooses the orientation" {
  expected = """
    Printed with its bottom down, it traps 2 cells of resin:
      A cup of 2 cells, lowest at layer 3, row 2, column 2.

    Holes to drill, in this order:
      1. Cut 2 cubes from layer 2, row 2, column 2, toward the bottom (downward).

    Recounted, the drilled model traps no resin.
    """
  with_tool(() => {
    expect run_command("jar --down bottom").stdout.contains(expected)
  })
}

test "--max-length can leave resin behind, and the report says where" {
  expected = """
    Holes to drill, in this order:
      1. Cut 1 cube from layer 4, row 2, column 3, toward the right (sideways).

    Recounted, the drilled model traps 1 cell of resin:
      A cup of 1 cell, lowest at layer 3, row 2, column 2.
    Any straight hole sideways or down from there to a place that drains would
    cut a visible cube, split the model, remove a whole piece or be longer than 1 cube.
    """
  with_tool(() => {
    report = run_command("jar --down bottom --max-length 1").stdout
    expect report.contains(expected)
    expect report.contains("bottom            0     1        2      1          1              1\n")
  })
}

// Exit codes

test "a mistake in the model exits with 1, and says where it is" {
  with_tool(() => {
    for (input, message) in [
      ("", "the model has no layers"),
      ("#x", "line 1, column 2: expected #, V or ."),
      ("#\r#", "line 1, column 2: lines have to end with LF or CR LF, and not CR alone"),
      ("##\n#", "line 2: this row has 1 cell, but the first has 2"),
      ("#\n\n#\n#", "line 3: this layer has 2 rows, but the first has 1"),
      ("###\n#v#\n###\n", "line 2, column 2: expected #, V or ."),
      ("##\n##\n\n##\n", "line 4: this layer has 1 row, but the first has 2"),
    ] {
      expect run_command("-", input: input)
        == CommandResult { exit_code: 1, stderr: "drain: {message}\n" }
    }
  })
}

test "layers with only comments between them are refused, and not read as one" {
  bead = "VVV\nV#V\nVVV\n; next layer\n; the hollow\nVVV\nV.V\nVVV\n; next layer\nVVV\nVVV\nVVV\n"
  reason = "a comment between rows needs a blank line beside it, or belongs at the end of a row"
  with_tool(() => {
    expect run_command("-", input: bead)
      == CommandResult { exit_code: 1, stderr: "drain: line 4: {reason}\n" }
    expect run_command("-", input: knob.replace("\n\n", "\n; next layer\n"))
      == CommandResult { exit_code: 1, stderr: "drain: line 9: {reason}\n" }
  })
}

test "a file that can't be read exits with 2" {
  with_tool(() => {
    expect run_command("x")
      == CommandResult { exit_code: 2, stderr: "drain: \"x\": no such file or folder\n" }
  })
}

test "a wrong command line exits with 2" {
  with_tool(() => {
    for arguments in ["", "jar --down up", "jar --max-length 0", "jar jar"] {
      refusal = run_command(arguments)
      expect refusal.exit_code == 2 and refusal.stdout == "" and refusal.stderr != ""
    }
  })
}

test "a limit of no cubes is refused, with the reason" {
  with_tool(() => {
    refusal = run_command("bar --max-length 0")
    expect refusal.exit_code == 2 and refusal.stdout == ""
    expect refusal.stderr.contains("must be at least 1")
  })
}

// The examples in README.md

test "the example knob is drained through its foot, and drawn in slices" {
  with_tool(() => {
    report = run_command("-", input: knob).stdout
    expect report.contains(
      "bottom            1     0       22      1          2              0  best"
    )
    expect report.contains(
      "Cut 2 cubes from layer 2, row 3, column 4, toward the bottom (downward)."
    )
    expect report.contains("  V~~~~~V   V.....V\n")
  })
}

test "the example stopper gets a vent through its top, and the knob can't have one" {
  with_tool(() => {
    expect run_command("- --vents --down bottom", input: stopper).stdout
      .contains("  2. Cut 2 cubes from layer 4, row 2, column 3, toward the top (vent).\n")
    expect run_command("- --vents", input: knob).stdout.contains(
      "No vent can be made for:\n  A sealed chamber of 22 cells, lowest at layer 3, row 2, column 3.\n"
    )
  })
}

test "the example button's hole is widened, but not through its visible mark" {
  with_tool(() => {
    report = run_command("- --wide --down bottom", input: button).stdout
    expect report.contains("bottom            1     0        1      1          9              0\n")
    expect report.contains(
      "toward the bottom (downward), and 7 more to widen it. Still narrow: 1 cube must stay.\n"
    )
    expect report.contains("  V##VV    VooVV\n") and report.contains("  V###V    VoooV\n")
  })
}
