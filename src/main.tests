// These tests run the real main on a simulated machine.
import server/scenarios { CommandResult, run_command }
import ./samples

// It has a thick hidden floor, a hidden cube in its upper wall, and no lid.
const jar = "VVV\nV#V\nVVV\n\nVVV\nV#V\nVVV\n\nVVV\nV.V\nVVV\n\nVVV\nV.#\nVVV\n"

pub fn with_tool(scene: fn()) {
  scenarios.run(main, autostart: false, files: [("bar", "#V.\n"), ("jar", jar)], scene)
}

test "a model is read from a file, or from standard input" with scenarios {
  with_tool(() => {
    expect run_command("bar").stdout
      .starts_with("The model is 3 wide, 1 deep and 1 high, with 2 cubes (1 visible) in 1 piece.\n")
    expect run_command("-", input: "#V.\n") == run_command("bar")
  })
}

test "a mistake in the model exits with 1, and says where it is" with scenarios {
  with_tool(() => {
    for (input, message) in [
      ("", "the model has no layers"),
      ("#x", "line 1, column 2: expected #, V or ."),
      ("#\r#", "line 1, column 2: lines have to end with LF or CR LF, and not CR alone"),
      ("##\n#", "line 2: this row has 1 cell, but the first has 2"),
      ("#\n\n#\n#", "line 3: this layer has 2 rows, but the first has 1"),
      ("###\n#v#\n###\n", "line 2, column 2: expected #, V or ."),
      ("##\n##\n\n##\n", "line 4: this layer has 1 row, but the first has 2"),
    ] {
      expect run_command("-", input: input)
        == CommandResult { exit_code: 1, stderr: "drain: {message}\n" }
    }
  })
}

test "a file that can't be read exits with 2" with scenarios {
  with_tool(() => {
    expect run_command("x")
      == CommandResult { exit_code: 2, stderr: "drain: \"x\": no such file or folder\n" }
  })
}

test "the report compares the orientations, and goes on with the best" with scenarios {
  expected = """
    The model is 3 wide, 3 deep and 4 high, with 34 cubes (31 visible) in 1 piece.

    Side down  Chambers  Cups  Trapped  Holes  Cubes cut  Still trapped
    bottom            0     1        2      1          2              0
    top               0     0        0      0          0              0  best
    left              0     0        0      0          0              0
    right             0     0        0      0          0              0
    front             0     0        0      0          0              0
    back              0     0        0      0          0              0

    Printed with its top down, it traps no resin, and needs no holes.

    """
  with_tool(() => {
    expect run_command("jar") == CommandResult { stdout: expected }
  })
}

test "--down chooses the orientation" with scenarios {
  expected = """
    Printed with its bottom down, it traps 2 cells of resin:
      A cup of 2 cells, lowest at layer 3, row 2, column 2.

    Holes to drill, in this order:
      1. Cut 2 cubes from layer 2, row 2, column 2, toward the bottom (downward).

    Recounted, the drilled model traps no resin.
    """
  with_tool(() => {
    expect run_command("jar --down bottom").stdout.contains(expected)
  })
}

test "--max-length can leave resin behind, and the report says where" with scenarios {
  expected = """
    Holes to drill, in this order:
      1. Cut 1 cube from layer 4, row 2, column 3, toward the right (sideways).

    Recounted, the drilled model traps 1 cell of resin:
      A cup of 1 cell, lowest at layer 3, row 2, column 2.
    Any straight hole sideways or down from there to a place that drains would
    cut a visible cube, split the model, remove a whole piece or be longer than 1 cube.
    """
  with_tool(() => {
    report = run_command("jar --down bottom --max-length 1").stdout
    expect report.contains(expected)
    expect report.contains("bottom            0     1        2      1          1              1\n")
  })
}

test "a chamber that's visible all over gets no hole" with scenarios {
  expected = """
    No hole can be made.

    Recounted, the drilled model traps 1 cell of resin:
      A sealed chamber of 1 cell, lowest at layer 2, row 2, column 2.
    Any straight hole sideways or down from there to a place that drains would
    cut a visible cube, split the model or remove a whole piece.
    """
  bead = "VVV\nVVV\nVVV\n\nVVV\nV.V\nVVV\n\nVVV\nVVV\nVVV\n"
  with_tool(() => {
    expect run_command("-", input: bead).stdout.contains(expected)
  })
}

test "a wrong command line exits with 2" with scenarios {
  with_tool(() => {
    for arguments in ["", "jar --down up", "jar --max-length 0", "jar jar"] {
      refusal = run_command(arguments)
      expect refusal.exit_code == 2 and refusal.stdout == "" and refusal.stderr != ""
    }
  })
}

test "a limit of no cubes is refused, with the reason" with scenarios {
  with_tool(() => {
    refusal = run_command("bar --max-length 0")
    expect refusal.exit_code == 2 and refusal.stdout == ""
    expect refusal.stderr.contains("must be at least 1")
  })
}

const knob: [u8] = embed "../examples/knob.txt"

test "the example knob is drained through its foot, and drawn in slices" with scenarios {
  with_tool(() => {
    report = run_command("-", input: knob).stdout
    expect report.contains(
      "bottom            1     0       22      1          2              0  best"
    )
    expect report.contains(
      "Cut 2 cubes from layer 2, row 3, column 4, toward the bottom (downward)."
    )
    expect report.contains("  V~~~~~V   V.....V\n")
  })
}

test "layers with only comments between them are refused, and not read as one" with scenarios {
  bead = "VVV\nV#V\nVVV\n; next layer\n; the hollow\nVVV\nV.V\nVVV\n; next layer\nVVV\nVVV\nVVV\n"
  reason = "a comment between rows needs a blank line beside it, or belongs at the end of a row"
  with_tool(() => {
    expect run_command("-", input: bead)
      == CommandResult { exit_code: 1, stderr: "drain: line 4: {reason}\n" }
    expect run_command("-", input: knob.replace("\n\n", "\n; next layer\n"))
      == CommandResult { exit_code: 1, stderr: "drain: line 9: {reason}\n" }
  })
}

test "a comment may come first or last, end a row, or have a blank line beside it" with scenarios {
  plain = "VVV\nV#V\nVVV\n\nVVV\nV.V\nVVV\n\nVVV\nVVV\nVVV\n"
  commented = "; a bead\nVVV\nV#V ; its foot\nVVV\n; the end of the foot\n\nVVV\nV.V\nVVV\n\n"
    + "; the top\nVVV\nVVV\nVVV\n; the end\n"
  with_tool(() => {
    report = run_command("-", input: commented)
    expect report.exit_code == 0 and report == run_command("-", input: plain)
  })
}

// Runs the tool on a model that's drawn with its layers side by side.
fn expect_report(options: Str, lines: [Str], expected: Str) {
  with_tool(() => {
    expect run_command("- {options}", input: samples.file_of(lines))
      == CommandResult { stdout: expected }
  })
}

test "a vent goes as far from the lowest cell as it can" with scenarios {
  model = ["VVVVV VVVVV VVVVV", "V###V V...V VVVVV", "V###V V...V VVVVV", "VVVVV VVVVV VVVVV"]
  expected = """
    The model is 5 wide, 4 deep and 3 high, with 54 cubes (48 visible) in 1 piece.

    Side down  Chambers  Cups  Trapped  Holes  Cubes cut  Still trapped  Unvented
    bottom            1     0        6      2          2              0         0  best
    top               1     0        6      0          0              6         0
    left              1     0        6      2          2              0         0
    right             1     0        6      2          2              0         0
    front             1     0        6      2          2              0         0
    back              1     0        6      2          2              0         0

    Printed with its bottom down, it traps 6 cells of resin:
      A sealed chamber of 6 cells, lowest at layer 2, row 2, column 2.

    Holes to drill, in this order:
      1. Cut 1 cube from layer 1, row 2, column 2, toward the bottom (downward).
      2. Cut 1 cube from layer 1, row 3, column 4, toward the bottom (vent).

    Recounted, the drilled model traps no resin.

    Slices, laid out as in the model's file:
      # hidden cube   V visible cube   . air   ~ trapped resin   o hole   * vent

    Layer 1
      before   after
      VVVVV    VVVVV
      V###V    Vo##V
      V###V    V##*V
      VVVVV    VVVVV

    Layer 2
      before   after
      VVVVV    VVVVV
      V~~~V    V...V
      V~~~V    V...V
      VVVVV    VVVVV

    """
  expect_report("--vents", model, expected)
}

test "a chamber whose only vent would touch its drain hole is reported as unvented" with scenarios {
  model = ["VVVV VVVV VVVV", "V##V V..V VVVV", "VVVV VVVV VVVV"]
  expected = """
    The model is 4 wide, 3 deep and 3 high, with 34 cubes (32 visible) in 1 piece.

    Side down  Chambers  Cups  Trapped  Holes  Cubes cut  Still trapped  Unvented
    bottom            1     0        2      1          1              0         1  best
    top               1     0        2      0          0              2         0
    left              1     0        2      1          1              0         1
    right             1     0        2      1          1              0         1
    front             1     0        2      1          1              0         1
    back              1     0        2      1          1              0         1

    Printed with its bottom down, it traps 2 cells of resin:
      A sealed chamber of 2 cells, lowest at layer 2, row 2, column 2.

    Holes to drill, in this order:
      1. Cut 1 cube from layer 1, row 2, column 2, toward the bottom (downward).

    Recounted, the drilled model traps no resin.

    No vent can be made for:
      A sealed chamber of 2 cells, lowest at layer 2, row 2, column 2.

    Slices, laid out as in the model's file:
      # hidden cube   V visible cube   . air   ~ trapped resin   o hole   * vent

    Layer 1
      before   after
      VVVV     VVVV
      V##V     Vo#V
      VVVV     VVVV

    Layer 2
      before   after
      VVVV     VVVV
      V~~V     V..V
      VVVV     VVVV

    """
  expect_report("--vents", model, expected)
}

test "a high vent beats a short one, and its layers are drawn" with scenarios {
  model = [
    "VVVVV VVVVV VVVVV VVVVV VVVVV",
    "V#V#V V...V V...V VV#VV VV#VV",
    "VVVVV VVVVV VVVVV VVVVV VVVVV",
  ]
  expected = """
    The model is 5 wide, 3 deep and 5 high, with 69 cubes (65 visible) in 1 piece.

    Side down  Chambers  Cups  Trapped  Holes  Cubes cut  Still trapped  Unvented
    bottom            1     0        6      2          3              0         0
    top               1     0        6      2          3              0         0
    left              1     0        6      2          2              0         0  best
    right             1     0        6      2          2              0         0
    front             1     0        6      2          2              0         0
    back              1     0        6      2          2              0         0

    Printed with its bottom down, it traps 6 cells of resin:
      A sealed chamber of 6 cells, lowest at layer 2, row 2, column 2.

    Holes to drill, in this order:
      1. Cut 1 cube from layer 1, row 2, column 2, toward the bottom (downward).
      2. Cut 2 cubes from layer 4, row 2, column 3, toward the top (vent).

    Recounted, the drilled model traps no resin.

    Slices, laid out as in the model's file:
      # hidden cube   V visible cube   . air   ~ trapped resin   o hole   * vent

    Layer 1
      before   after
      VVVVV    VVVVV
      V#V#V    VoV#V
      VVVVV    VVVVV

    Layers 2 to 3
      before   after
      VVVVV    VVVVV
      V~~~V    V...V
      VVVVV    VVVVV

    Layers 4 to 5
      before   after
      VVVVV    VVVVV
      VV#VV    VV*VV
      VVVVV    VVVVV

    """
  expect_report("--vents --down bottom", model, expected)
}

test "--max-length limits a vent too" with scenarios {
  model = [
    "VVVVV VVVVV VVVVV VVVVV VVVVV",
    "V#V#V V...V V...V VV#VV VV#VV",
    "VVVVV VVVVV VVVVV VVVVV VVVVV",
  ]
  expected = """
    The model is 5 wide, 3 deep and 5 high, with 69 cubes (65 visible) in 1 piece.

    Side down  Chambers  Cups  Trapped  Holes  Cubes cut  Still trapped  Unvented
    bottom            1     0        6      2          2              0         0  best
    top               1     0        6      0          0              6         0
    left              1     0        6      2          2              0         0
    right             1     0        6      2          2              0         0
    front             1     0        6      2          2              0         0
    back              1     0        6      2          2              0         0

    Printed with its bottom down, it traps 6 cells of resin:
      A sealed chamber of 6 cells, lowest at layer 2, row 2, column 2.

    Holes to drill, in this order:
      1. Cut 1 cube from layer 1, row 2, column 2, toward the bottom (downward).
      2. Cut 1 cube from layer 1, row 2, column 4, toward the bottom (vent).

    Recounted, the drilled model traps no resin.

    Slices, laid out as in the model's file:
      # hidden cube   V visible cube   . air   ~ trapped resin   o hole   * vent

    Layer 1
      before   after
      VVVVV    VVVVV
      V#V#V    VoV*V
      VVVVV    VVVVV

    Layers 2 to 3
      before   after
      VVVVV    VVVVV
      V~~~V    V...V
      VVVVV    VVVVV

    """
  expect_report("--vents --down bottom --max-length 1", model, expected)
}

test "a vent may lead into a chamber that's vented" with scenarios {
  model = [
    "VVVVV VVVVV VVVVV VVVVV VVVVV",
    "VVVVV V.#.# V.#.# V.#.# VVVVV",
    "VVVVV VVVVV VVVVV VVVVV VVVVV",
  ]
  expected = """
    The model is 5 wide, 3 deep and 5 high, with 69 cubes (63 visible) in 1 piece.

    Side down  Chambers  Cups  Trapped  Holes  Cubes cut  Still trapped  Unvented
    bottom            2     0        6      4          4              0         0  best
    top               2     0        6      4          4              0         0
    left              2     0        6      0          0              6         0
    right             2     0        6      4          4              0         0
    front             2     0        6      4          4              0         0
    back              2     0        6      4          4              0         0

    Printed with its bottom down, it traps 6 cells of resin:
      A sealed chamber of 3 cells, lowest at layer 2, row 2, column 2.
      A sealed chamber of 3 cells, lowest at layer 2, row 2, column 4.

    Holes to drill, in this order:
      1. Cut 1 cube from layer 2, row 2, column 5, toward the right (sideways).
      2. Cut 1 cube from layer 2, row 2, column 3, toward the right (sideways).
      3. Cut 1 cube from layer 4, row 2, column 5, toward the right (vent).
      4. Cut 1 cube from layer 4, row 2, column 3, toward the right (vent).

    Recounted, the drilled model traps no resin.

    Slices, laid out as in the model's file:
      # hidden cube   V visible cube   . air   ~ trapped resin   o hole   * vent

    Layer 2
      before   after
      VVVVV    VVVVV
      V~#~#    V.o.o
      VVVVV    VVVVV

    Layer 3
      before   after
      VVVVV    VVVVV
      V~#~#    V.#.#
      VVVVV    VVVVV

    Layer 4
      before   after
      VVVVV    VVVVV
      V~#~#    V.*.*
      VVVVV    VVVVV

    """
  expect_report("--vents --down bottom", model, expected)
}

test "a vent can make another drain hole possible" with scenarios {
  model = [
    "VVVVVVV VVVVVVV VVVVVVV VVVVVVV",
    "V#V#VVV V#V##.V V...VVV VVVVVVV",
    "VVVVVVV VVVVVVV VVVVVVV VVVVVVV",
  ]
  expected = """
    The model is 7 wide, 3 deep and 4 high, with 80 cubes (75 visible) in 1 piece.

    Side down  Chambers  Cups  Trapped  Holes  Cubes cut  Still trapped  Unvented
    bottom            2     0        4      3          5              0         1  best
    top               2     0        4      0          0              4         0
    left              2     0        4      2          4              0         2
    right             2     0        4      2          4              1         0
    front             2     0        4      2          4              0         2
    back              2     0        4      2          4              0         2

    Printed with its bottom down, it traps 4 cells of resin:
      A sealed chamber of 3 cells, lowest at layer 3, row 2, column 2.
      A sealed chamber of 1 cell, lowest at layer 2, row 2, column 6.

    Holes to drill, in this order:
      1. Cut 2 cubes from layer 2, row 2, column 2, toward the bottom (downward).
      2. Cut 2 cubes from layer 2, row 2, column 4, toward the bottom (vent).
      3. Cut 1 cube from layer 2, row 2, column 5, toward the left (sideways). No drill reaches it: cut it before printing.

    Recounted, the drilled model traps no resin.

    No vent can be made for:
      A sealed chamber of 1 cell, lowest at layer 2, row 2, column 6.

    Slices, laid out as in the model's file:
      # hidden cube   V visible cube   . air   ~ trapped resin   o hole   * vent

    Layer 1
      before    after
      VVVVVVV   VVVVVVV
      V#V#VVV   VoV*VVV
      VVVVVVV   VVVVVVV

    Layer 2
      before    after
      VVVVVVV   VVVVVVV
      V#V##~V   VoV*o.V
      VVVVVVV   VVVVVVV

    Layer 3
      before    after
      VVVVVVV   VVVVVVV
      V~~~VVV   V...VVV
      VVVVVVV   VVVVVVV

    """
  expect_report("--vents --down bottom", model, expected)
}

test "a cup needs no vent, and nor does a chamber that doesn't drain" with scenarios {
  model = ["VVVVV VVVVV VVVVV", "V#VVV V.V.V V.V#V", "VVVVV VVVVV VVVVV"]
  expected = """
    The model is 5 wide, 3 deep and 3 high, with 42 cubes (40 visible) in 1 piece.

    Side down  Chambers  Cups  Trapped  Holes  Cubes cut  Still trapped  Unvented
    bottom            1     1        3      1          1              1         0
    top               1     0        1      1          1              0         1  best
    left              1     0        1      1          1              0         1
    right             1     0        1      1          1              0         1
    front             1     0        1      1          1              0         1
    back              1     0        1      1          1              0         1

    Printed with its bottom down, it traps 3 cells of resin:
      A cup of 2 cells, lowest at layer 2, row 2, column 2.
      A sealed chamber of 1 cell, lowest at layer 2, row 2, column 4.

    Holes to drill, in this order:
      1. Cut 1 cube from layer 1, row 2, column 2, toward the bottom (downward).

    Recounted, the drilled model traps 1 cell of resin:
      A sealed chamber of 1 cell, lowest at layer 2, row 2, column 4.
    Any straight hole sideways or down from there to a place that drains would
    cut a visible cube, split the model or remove a whole piece.

    Slices, laid out as in the model's file:
      # hidden cube   V visible cube   . air   ~ trapped resin   o hole   * vent

    Layer 1
      before   after
      VVVVV    VVVVV
      V#VVV    VoVVV
      VVVVV    VVVVV

    Layer 2
      before   after
      VVVVV    VVVVV
      V~V~V    V.V~V
      VVVVV    VVVVV

    Layer 3
      before   after
      VVVVV    VVVVV
      V~V#V    V.V#V
      VVVVV    VVVVV

    """
  expect_report("--vents --down bottom", model, expected)
}

test "the best side leaves the fewest chambers unvented" with scenarios {
  model = ["VVVV VVVV VVVV", "V##V V..V VVVV", "V#VV V..V VVVV", "VVVV VVVV VVVV"]
  expected = """
    The model is 4 wide, 4 deep and 3 high, with 44 cubes (41 visible) in 1 piece.

    Side down  Chambers  Cups  Trapped  Holes  Cubes cut  Still trapped  Unvented
    bottom            1     0        4      1          1              0         1
    top               1     0        4      0          0              4         0
    left              1     0        4      1          1              0         1
    right             1     0        4      2          2              0         0  best
    front             1     0        4      2          2              0         0
    back              1     0        4      1          1              0         1

    Printed with its right down, it traps 4 cells of resin:
      A sealed chamber of 4 cells, lowest at layer 2, row 2, column 3.

    Holes to drill, in this order:
      1. Cut 1 cube from layer 1, row 2, column 3, toward the bottom (sideways).
      2. Cut 1 cube from layer 1, row 3, column 2, toward the bottom (vent).

    Recounted, the drilled model traps no resin.

    Slices, laid out as in the model's file:
      # hidden cube   V visible cube   . air   ~ trapped resin   o hole   * vent

    Layer 1
      before   after
      VVVV     VVVV
      V##V     V#oV
      V#VV     V*VV
      VVVV     VVVV

    Layer 2
      before   after
      VVVV     VVVV
      V~~V     V..V
      V~~V     V..V
      VVVV     VVVV

    """
  expect_report("--vents", model, expected)
}

const stopper: [u8] = embed "../examples/stopper.txt"

test "the example stopper gets a vent through its top, and the knob can't have one" with scenarios {
  with_tool(() => {
    expect run_command("- --vents --down bottom", input: stopper).stdout
      .contains("  2. Cut 2 cubes from layer 4, row 2, column 3, toward the top (vent).\n")
    expect run_command("- --vents", input: knob).stdout.contains(
      "No vent can be made for:\n  A sealed chamber of 22 cells, lowest at layer 3, row 2, column 3.\n"
    )
  })
}

test "a downward hole is widened on four sides" with scenarios {
  model = [
    "##### ##### ##### ##### #####",
    "##### ##### ##### ##### #####",
    "##### ##### ##.## ##### #####",
    "##### ##### ##### ##### #####",
    "##### ##### ##### ##### #####",
  ]
  expected = """
    The model is 5 wide, 5 deep and 5 high, with 124 cubes (0 visible) in 1 piece.

    Side down  Chambers  Cups  Trapped  Holes  Cubes cut  Still trapped
    bottom            1     0        1      1         10              0  best
    top               1     0        1      1         10              0
    left              1     0        1      1         10              0
    right             1     0        1      1         10              0
    front             1     0        1      1         10              0
    back              1     0        1      1         10              0

    Printed with its bottom down, it traps 1 cell of resin:
      A sealed chamber of 1 cell, lowest at layer 3, row 3, column 3.

    Holes to drill, in this order:
      1. Cut 2 cubes from layer 2, row 3, column 3, toward the bottom (downward), and 8 more to widen it.

    Recounted, the drilled model traps no resin.

    Slices, laid out as in the model's file:
      # hidden cube   V visible cube   . air   ~ trapped resin   o hole

    Layers 1 to 2
      before   after
      #####    #####
      #####    ##o##
      #####    #ooo#
      #####    ##o##
      #####    #####

    Layer 3
      before   after
      #####    #####
      #####    #####
      ##~##    ##.##
      #####    #####
      #####    #####

    """
  expect_report("--wide", model, expected)
}

test "a sideways hole is widened on three sides" with scenarios {
  model = [
    "##### ##### ##### ##### #####",
    "##### ##### ##### ##### #####",
    "##### ##### ##..# ##### #####",
    "##### ##### ##### ##### #####",
    "##### ##### ##### ##### #####",
  ]
  expected = """
    The model is 5 wide, 5 deep and 5 high, with 123 cubes (0 visible) in 1 piece.

    Side down  Chambers  Cups  Trapped  Holes  Cubes cut  Still trapped
    bottom            1     0        2      1          4              0  best
    top               1     0        2      1          4              0
    left              1     0        2      1         10              0
    right             1     0        2      1          5              0
    front             1     0        2      1          4              0
    back              1     0        2      1          4              0

    Printed with its bottom down, it traps 2 cells of resin:
      A sealed chamber of 2 cells, lowest at layer 3, row 3, column 3.

    Holes to drill, in this order:
      1. Cut 1 cube from layer 3, row 3, column 5, toward the right (sideways), and 3 more to widen it.

    Recounted, the drilled model traps no resin.

    Slices, laid out as in the model's file:
      # hidden cube   V visible cube   . air   ~ trapped resin   o hole

    Layer 3
      before   after
      #####    #####
      #####    ####o
      ##~~#    ##..o
      #####    ####o
      #####    #####

    Layer 4
      before   after
      #####    #####
      #####    #####
      #####    ####o
      #####    #####
      #####    #####

    """
  expect_report("--wide --down bottom", model, expected)
}

test "--max-length limits a wide hole's length alone" with scenarios {
  model = [
    "##### ##### ##### ##### #####",
    "##### ##### ##### ##### #####",
    "##### ##### ##.## ##### #####",
    "##### ##### ##### ##### #####",
    "##### ##### ##### ##### #####",
  ]
  expected = """
    The model is 5 wide, 5 deep and 5 high, with 124 cubes (0 visible) in 1 piece.

    Side down  Chambers  Cups  Trapped  Holes  Cubes cut  Still trapped
    bottom            1     0        1      1         10              0  best
    top               1     0        1      1         10              0
    left              1     0        1      1         10              0
    right             1     0        1      1         10              0
    front             1     0        1      1         10              0
    back              1     0        1      1         10              0

    Printed with its left down, it traps 1 cell of resin:
      A sealed chamber of 1 cell, lowest at layer 3, row 3, column 3.

    Holes to drill, in this order:
      1. Cut 2 cubes from layer 3, row 3, column 2, toward the left (downward), and 8 more to widen it.

    Recounted, the drilled model traps no resin.

    Slices, laid out as in the model's file:
      # hidden cube   V visible cube   . air   ~ trapped resin   o hole

    Layer 2
      before   after
      #####    #####
      #####    #####
      #####    oo###
      #####    #####
      #####    #####

    Layer 3
      before   after
      #####    #####
      #####    oo###
      ##~##    oo.##
      #####    oo###
      #####    #####

    Layer 4
      before   after
      #####    #####
      #####    #####
      #####    oo###
      #####    #####
      #####    #####

    """
  expect_report("--wide --down left --max-length 2", model, expected)
}

test "the next hole may drain into the cubes that widen one" with scenarios {
  model = [
    "####### ####### ####### ####### #######",
    "####### ####### ####### ####### #######",
    "####### ####### ##.#.## ####### #######",
    "####### ####### ####### ####### #######",
    "####### ####### ####### ####### #######",
  ]
  expected = """
    The model is 7 wide, 5 deep and 5 high, with 173 cubes (0 visible) in 1 piece.

    Side down  Chambers  Cups  Trapped  Holes  Cubes cut  Still trapped
    bottom            2     0        2      2         13              0  best
    top               2     0        2      2         13              0
    left              2     0        2      2         15              0
    right             2     0        2      2         15              0
    front             2     0        2      2         13              0
    back              2     0        2      2         13              0

    Printed with its bottom down, it traps 2 cells of resin:
      A sealed chamber of 1 cell, lowest at layer 3, row 3, column 3.
      A sealed chamber of 1 cell, lowest at layer 3, row 3, column 5.

    Holes to drill, in this order:
      1. Cut 2 cubes from layer 2, row 3, column 3, toward the bottom (downward), and 8 more to widen it.
      2. Cut 1 cube from layer 3, row 3, column 4, toward the bottom (downward), and 2 more to widen it.

    Recounted, the drilled model traps no resin.

    Slices, laid out as in the model's file:
      # hidden cube   V visible cube   . air   ~ trapped resin   o hole

    Layers 1 to 2
      before    after
      #######   #######
      #######   ##o####
      #######   #ooo###
      #######   ##o####
      #######   #######

    Layer 3
      before    after
      #######   #######
      #######   ###o###
      ##~#~##   ##.o.##
      #######   ###o###
      #######   #######

    """
  expect_report("--wide --down bottom", model, expected)
}

test "the cubes that widen the holes count in choosing the best side" with scenarios {
  model = [
    "###### ###### ######",
    "###### ###### ######",
    "###### ##.### ######",
    "###### ###.## ######",
    "###### ###### ######",
  ]
  expected = """
    The model is 6 wide, 5 deep and 3 high, with 88 cubes (0 visible) in 1 piece.

    Side down  Chambers  Cups  Trapped  Holes  Cubes cut  Still trapped
    bottom            2     0        2      2          8              0
    top               2     0        2      2          8              0
    left              2     0        2      2          6              0  best
    right             2     0        2      2          6              0
    front             2     0        2      2          9              0
    back              2     0        2      2          6              0

    Printed with its left down, it traps 2 cells of resin:
      A sealed chamber of 1 cell, lowest at layer 2, row 3, column 3.
      A sealed chamber of 1 cell, lowest at layer 2, row 4, column 4.

    Holes to drill, in this order:
      1. Cut 1 cube from layer 1, row 3, column 3, toward the bottom (sideways), and 3 more to widen it.
      2. Cut 1 cube from layer 1, row 4, column 4, toward the left (downward), and 1 more to widen it.

    Recounted, the drilled model traps no resin.

    Slices, laid out as in the model's file:
      # hidden cube   V visible cube   . air   ~ trapped resin   o hole

    Layer 1
      before   after
      ######   ######
      ######   ##o###
      ######   ##oo##
      ######   ##oo##
      ######   ###o##

    Layer 2
      before   after
      ######   ######
      ######   ######
      ##~###   ##.###
      ###~##   ###.##
      ######   ######

    """
  expect_report("--wide", model, expected)
}

test "widening may drain another chamber" with scenarios {
  model = [
    "###### ###### ###### ###### ###### ###### ######",
    "###### ###### ###### ###### ###### ###### ######",
    "###### ###### ###### ###### ####.# ###### ######",
    "###### ###### ###### ###.## ###### ###### ######",
    "###### ###### ###### ###### ###### ###### ######",
    "###### ###### ###### ###### ###### ###### ######",
    "###### ###### ###### ###### ###### ###### ######",
  ]
  expected = """
    The model is 6 wide, 7 deep and 7 high, with 292 cubes (0 visible) in 1 piece.

    Side down  Chambers  Cups  Trapped  Holes  Cubes cut  Still trapped
    bottom            2     0        2      1          8              0  best
    top               2     0        2      2         12              0
    left              2     0        2      2         23              0
    right             2     0        2      2         13              0
    front             2     0        2      1          8              0
    back              2     0        2      2         11              0

    Printed with its bottom down, it traps 2 cells of resin:
      A sealed chamber of 1 cell, lowest at layer 4, row 4, column 4.
      A sealed chamber of 1 cell, lowest at layer 5, row 3, column 5.

    Holes to drill, in this order:
      1. Cut 2 cubes from layer 4, row 4, column 5, toward the right (sideways), and 6 more to widen it.

    Recounted, the drilled model traps no resin.

    Slices, laid out as in the model's file:
      # hidden cube   V visible cube   . air   ~ trapped resin   o hole

    Layer 4
      before   after
      ######   ######
      ######   ######
      ######   ####oo
      ###~##   ###.oo
      ######   ####oo
      ######   ######
      ######   ######

    Layer 5
      before   after
      ######   ######
      ######   ######
      ####~#   ####.#
      ######   ####oo
      ######   ######
      ######   ######
      ######   ######

    """
  expect_report("--wide --down bottom", model, expected)
}

test "a vent isn't widened" with scenarios {
  model = [
    "##### ##### ##### ##### ##### ##### #####",
    "##### ##### ##### ##### ##### ##### #####",
    "##### ##### ##.## ##.## ##.## ##### #####",
    "##### ##### ##### ##### ##### ##### #####",
    "##### ##### ##### ##### ##### ##### #####",
  ]
  expected = """
    The model is 5 wide, 5 deep and 7 high, with 172 cubes (0 visible) in 1 piece.

    Side down  Chambers  Cups  Trapped  Holes  Cubes cut  Still trapped  Unvented
    bottom            1     0        3      2         12              0         0  best
    top               1     0        3      2         12              0         0
    left              1     0        3      2         12              0         0
    right             1     0        3      2         12              0         0
    front             1     0        3      2         12              0         0
    back              1     0        3      2         12              0         0

    Printed with its bottom down, it traps 3 cells of resin:
      A sealed chamber of 3 cells, lowest at layer 3, row 3, column 3.

    Holes to drill, in this order:
      1. Cut 2 cubes from layer 2, row 3, column 3, toward the bottom (downward), and 8 more to widen it.
      2. Cut 2 cubes from layer 6, row 3, column 3, toward the top (vent).

    Recounted, the drilled model traps no resin.

    Slices, laid out as in the model's file:
      # hidden cube   V visible cube   . air   ~ trapped resin   o hole   * vent

    Layers 1 to 2
      before   after
      #####    #####
      #####    ##o##
      #####    #ooo#
      #####    ##o##
      #####    #####

    Layers 3 to 5
      before   after
      #####    #####
      #####    #####
      ##~##    ##.##
      #####    #####
      #####    #####

    Layers 6 to 7
      before   after
      #####    #####
      #####    #####
      #####    ##*##
      #####    #####
      #####    #####

    """
  expect_report("--wide --vents --down bottom", model, expected)
}

test "a hole with nothing beside it has the same line as a narrow one" with scenarios {
  model = ["V## ### .#.", "### ### #.#", "### ### .#."]
  expected = """
    The model is 3 wide, 3 deep and 3 high, with 22 cubes (1 visible) in 1 piece.

    Side down  Chambers  Cups  Trapped  Holes  Cubes cut  Still trapped
    bottom            0     1        1      1          1              0
    top               0     0        0      0          0              0  best
    left              0     0        0      0          0              0
    right             0     0        0      0          0              0
    front             0     0        0      0          0              0
    back              0     0        0      0          0              0

    Printed with its bottom down, it traps 1 cell of resin:
      A cup of 1 cell, lowest at layer 3, row 2, column 2.

    Holes to drill, in this order:
      1. Cut 1 cube from layer 3, row 1, column 2, toward the left (sideways).

    Recounted, the drilled model traps no resin.

    Slices, laid out as in the model's file:
      # hidden cube   V visible cube   . air   ~ trapped resin   o hole

    Layer 3
      before   after
      .#.      .o.
      #~#      #.#
      .#.      .#.

    """
  expect_report("--wide --down bottom", model, expected)
}

const button: [u8] = embed "../examples/button.txt"

test "the example button's hole is widened, but not through its visible mark" with scenarios {
  with_tool(() => {
    report = run_command("- --wide --down bottom", input: button).stdout
    expect report.contains("bottom            1     0        1      1          9              0\n")
    expect report.contains(
      "toward the bottom (downward), and 7 more to widen it. Still narrow: 1 cube must stay.\n"
    )
    expect report.contains("  V##VV    VooVV\n") and report.contains("  V###V    VoooV\n")
  })
}

test "a hole in a wall between two chambers is out of a drill's reach" with scenarios {
  model = ["VVVVV VVVVV VVVVV", "V#VVV V.#.V VVVVV", "VVVVV VVVVV VVVVV"]
  expected = """
    The model is 5 wide, 3 deep and 3 high, with 43 cubes (41 visible) in 1 piece.

    Side down  Chambers  Cups  Trapped  Holes  Cubes cut  Still trapped
    bottom            2     0        2      2          2              0  best
    top               2     0        2      0          0              2
    left              2     0        2      2          2              0
    right             2     0        2      1          1              1
    front             2     0        2      2          2              0
    back              2     0        2      2          2              0

    Printed with its bottom down, it traps 2 cells of resin:
      A sealed chamber of 1 cell, lowest at layer 2, row 2, column 2.
      A sealed chamber of 1 cell, lowest at layer 2, row 2, column 4.

    Holes to drill, in this order:
      1. Cut 1 cube from layer 1, row 2, column 2, toward the bottom (downward).
      2. Cut 1 cube from layer 2, row 2, column 3, toward the left (sideways). No drill reaches it: cut it before printing.

    Recounted, the drilled model traps no resin.

    Slices, laid out as in the model's file:
      # hidden cube   V visible cube   . air   ~ trapped resin   o hole

    Layer 1
      before   after
      VVVVV    VVVVV
      V#VVV    VoVVV
      VVVVV    VVVVV

    Layer 2
      before   after
      VVVVV    VVVVV
      V~#~V    V.o.V
      VVVVV    VVVVV

    """
  expect_report("--down bottom", model, expected)
}

test "a drill may come through an earlier hole, or from behind a hole's first cube" with scenarios {
  model = [
    "VVVVVVVVV VVVVVVVVV VVVVVVVVV VVVVVVVVV VVVVVVVVV",
    "VVVVVVVVV ..VV.##.# V#VVVVVVV V#VVVVVVV V.VVVVVVV",
    "VVVVVVVVV VVVVVVVVV VVVVVVVVV VVVVVVVVV VVVVVVVVV",
  ]
  expected = """
    The model is 9 wide, 3 deep and 5 high, with 130 cubes (125 visible) in 1 piece.

    Side down  Chambers  Cups  Trapped  Holes  Cubes cut  Still trapped
    bottom            2     1        3      3          5              0
    top               2     0        2      2          3              0  best
    left              2     0        2      0          0              2
    right             2     1        4      3          5              0
    front             2     0        2      2          3              0
    back              2     0        2      2          3              0

    Printed with its bottom down, it traps 3 cells of resin:
      A sealed chamber of 1 cell, lowest at layer 2, row 2, column 5.
      A sealed chamber of 1 cell, lowest at layer 2, row 2, column 8.
      A cup of 1 cell, lowest at layer 5, row 2, column 2.

    Holes to drill, in this order:
      1. Cut 1 cube from layer 2, row 2, column 9, toward the right (sideways).
      2. Cut 2 cubes from layer 2, row 2, column 6, toward the right (sideways).
      3. Cut 2 cubes from layer 4, row 2, column 2, toward the bottom (downward).

    Recounted, the drilled model traps no resin.

    Slices, laid out as in the model's file:
      # hidden cube   V visible cube   . air   ~ trapped resin   o hole

    Layer 2
      before      after
      VVVVVVVVV   VVVVVVVVV
      ..VV~##~#   ..VV.oo.o
      VVVVVVVVV   VVVVVVVVV

    Layers 3 to 4
      before      after
      VVVVVVVVV   VVVVVVVVV
      V#VVVVVVV   VoVVVVVVV
      VVVVVVVVV   VVVVVVVVV

    Layer 5
      before      after
      VVVVVVVVV   VVVVVVVVV
      V~VVVVVVV   V.VVVVVVV
      VVVVVVVVV   VVVVVVVVV

    """
  expect_report("--down bottom", model, expected)
}

test "a vent may be out of a drill's reach too" with scenarios {
  model = [
    "VVVVVV VVVVVV VVVVVV VVVVVV",
    "V#VV#V V.VV.# V.##.V VVVVVV",
    "VVVVVV VVVVVV VVVVVV VVVVVV",
  ]
  expected = """
    The model is 6 wide, 3 deep and 4 high, with 68 cubes (63 visible) in 1 piece.

    Side down  Chambers  Cups  Trapped  Holes  Cubes cut  Still trapped  Unvented
    bottom            2     0        4      4          5              0         0  best
    top               2     0        4      2          2              3         0
    left              2     0        4      4          5              0         0
    right             2     0        4      4          5              0         0
    front             2     0        4      4          5              0         0
    back              2     0        4      4          5              0         0

    Printed with its bottom down, it traps 4 cells of resin:
      A sealed chamber of 2 cells, lowest at layer 2, row 2, column 2.
      A sealed chamber of 2 cells, lowest at layer 2, row 2, column 5.

    Holes to drill, in this order:
      1. Cut 1 cube from layer 1, row 2, column 2, toward the bottom (downward).
      2. Cut 1 cube from layer 1, row 2, column 5, toward the bottom (downward).
      3. Cut 1 cube from layer 2, row 2, column 6, toward the right (vent).
      4. Cut 2 cubes from layer 3, row 2, column 3, toward the right (vent). No drill reaches it: cut it before printing.

    Recounted, the drilled model traps no resin.

    Slices, laid out as in the model's file:
      # hidden cube   V visible cube   . air   ~ trapped resin   o hole   * vent

    Layer 1
      before   after
      VVVVVV   VVVVVV
      V#VV#V   VoVVoV
      VVVVVV   VVVVVV

    Layer 2
      before   after
      VVVVVV   VVVVVV
      V~VV~#   V.VV.*
      VVVVVV   VVVVVV

    Layer 3
      before   after
      VVVVVV   VVVVVV
      V~##~V   V.**.V
      VVVVVV   VVVVVV

    """
  expect_report("--vents --down bottom", model, expected)
}

test "a hole whose mouth is among visible cubes is still narrow" with scenarios {
  model = ["VVV ### VVV VVV", "V#V ### V.V VVV", "VVV ### VVV VVV"]
  expected = """
    The model is 3 wide, 3 deep and 4 high, with 35 cubes (25 visible) in 1 piece.

    Side down  Chambers  Cups  Trapped  Holes  Cubes cut  Still trapped
    bottom            1     0        1      1          6              0  best
    top               1     0        1      0          0              1
    left              1     0        1      1          7              0
    right             1     0        1      1          7              0
    front             1     0        1      1          7              0
    back              1     0        1      1          7              0

    Printed with its bottom down, it traps 1 cell of resin:
      A sealed chamber of 1 cell, lowest at layer 3, row 2, column 2.

    Holes to drill, in this order:
      1. Cut 2 cubes from layer 2, row 2, column 2, toward the bottom (downward), and 4 more to widen it. Still narrow: 4 cubes must stay.

    Recounted, the drilled model traps no resin.

    Slices, laid out as in the model's file:
      # hidden cube   V visible cube   . air   ~ trapped resin   o hole

    Layer 1
      before   after
      VVV      VVV
      V#V      VoV
      VVV      VVV

    Layer 2
      before   after
      ###      #o#
      ###      ooo
      ###      #o#

    Layer 3
      before   after
      VVV      VVV
      V~V      V.V
      VVV      VVV

    """
  expect_report("--wide --down bottom", model, expected)
}

test "a hole is still narrow where a part hangs from a cube beside it" with scenarios {
  model = [".#.. VVV. VVV.", "###V V.V. VVV.", ".#.. VVV. VVV."]
  expected = """
    The model is 4 wide, 3 deep and 3 high, with 23 cubes (18 visible) in 1 piece.

    Side down  Chambers  Cups  Trapped  Holes  Cubes cut  Still trapped
    bottom            1     0        1      1          4              0
    top               1     0        1      0          0              1
    left              1     0        1      1          3              0  best
    right             1     0        1      1          4              0
    front             1     0        1      1          3              0
    back              1     0        1      1          3              0

    Printed with its bottom down, it traps 1 cell of resin:
      A sealed chamber of 1 cell, lowest at layer 2, row 2, column 2.

    Holes to drill, in this order:
      1. Cut 1 cube from layer 1, row 2, column 2, toward the bottom (downward), and 3 more to widen it. Still narrow: 1 cube must stay.

    Recounted, the drilled model traps no resin.

    Slices, laid out as in the model's file:
      # hidden cube   V visible cube   . air   ~ trapped resin   o hole

    Layer 1
      before   after
      .#..     .o..
      ###V     oo#V
      .#..     .o..

    Layer 2
      before   after
      VVV.     VVV.
      V~V.     V.V.
      VVV.     VVV.

    """
  expect_report("--wide --down bottom", model, expected)
}

test "a hole that loses no further cube is narrow before it's out of reach, and a vent never is"
    with scenarios {
  model = ["VVVVV VVVVV VVVVV", "V#VVV V.#.V V#VVV", "VVVVV VVVVV VVVVV"]
  expected = """
    The model is 5 wide, 3 deep and 3 high, with 43 cubes (40 visible) in 1 piece.

    Side down  Chambers  Cups  Trapped  Holes  Cubes cut  Still trapped  Unvented
    bottom            2     0        2      3          3              0         1  best
    top               2     0        2      3          3              0         1
    left              2     0        2      3          3              0         1
    right             2     0        2      2          2              1         0
    front             2     0        2      3          3              0         1
    back              2     0        2      3          3              0         1

    Printed with its bottom down, it traps 2 cells of resin:
      A sealed chamber of 1 cell, lowest at layer 2, row 2, column 2.
      A sealed chamber of 1 cell, lowest at layer 2, row 2, column 4.

    Holes to drill, in this order:
      1. Cut 1 cube from layer 1, row 2, column 2, toward the bottom (downward). Still narrow: 4 cubes must stay.
      2. Cut 1 cube from layer 2, row 2, column 3, toward the left (sideways). Still narrow: 3 cubes must stay. No drill reaches it: cut it before printing.
      3. Cut 1 cube from layer 3, row 2, column 2, toward the top (vent).

    Recounted, the drilled model traps no resin.

    No vent can be made for:
      A sealed chamber of 1 cell, lowest at layer 2, row 2, column 4.

    Slices, laid out as in the model's file:
      # hidden cube   V visible cube   . air   ~ trapped resin   o hole   * vent

    Layer 1
      before   after
      VVVVV    VVVVV
      V#VVV    VoVVV
      VVVVV    VVVVV

    Layer 2
      before   after
      VVVVV    VVVVV
      V~#~V    V.o.V
      VVVVV    VVVVV

    Layer 3
      before   after
      VVVVV    VVVVV
      V#VVV    V*VVV
      VVVVV    VVVVV

    """
  expect_report("--wide --vents --down bottom", model, expected)
}
