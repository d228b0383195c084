// These tests run the real main, and compare all that it prints with a file in reports/. Each also
// spells out the part of the report that it's named for.
import server/scenarios { CommandResult, run_command }
import ./main { with_tool }
import ./samples { file_of }

with scenarios

const reports = embed "reports/"

// `name` is the file that has the whole report, and `shows` is the part that the test is about.
fn expect_report(model: [u8], options: Str, name: Str, shows: Str) {
  (_, expected) = reports.first_where(((file, _)) => file == name) else panic("a report is missing")
  with_tool(() => {
    printed = run_command("- {options}", input: model)
    expect printed.stdout.contains(shows)
    expect printed == CommandResult { stdout: expected.utf8_lossy() }
  })
}

// Drain holes

test "a cup only needs turning" {
  model = file_of(["VVV VVV VVV", "V#V V.V V.V", "VVV VVV VVV"])
  shows = "Printed with its top down, it traps no resin, and needs no holes.\n"
  expect_report(model, "", "only_turned.txt", shows)
}

test "resin that's walled in by loose cubes gets no hole" {
  model = file_of(["... .#. ...", ".#. #.# .#.", "... .#. ..."])
  expect_report(model, "", "loose_cubes.txt", shows: "No hole can be made.\n")
}

test "resin that a limit on length leaves in a chamber is recounted as a cup" {
  model = file_of(["VVV VVV VVV VVV VVV", "V#V V#V V.V V.# VVV", "VVV VVV VVV VVV VVV"])
  shows = "Recounted, the drilled model traps 1 cell of resin:\n  A cup of 1 cell,"
  expect_report(model, "--down bottom --max-length 1", "limit_leaves_resin.txt", shows)
}

test "a file with a byte order mark and CR LF is read like any other" {
  model = "\u{FEFF}" + file_of(["..VVV ..VVV ..VVV", ".VVVV V#.## ..VVV", "..VVV .VVVV ..VVV"])
  shows = "The model is 5 wide, 3 deep and 3 high, with 30 cubes (27 visible) in 1 piece.\n"
  expect_report(
    model.replace("\n", "\r\n") + "\r\n",
    "--down bottom",
    "editors_line_ends.txt",
    shows,
  )
}

test "a hole may be of any length" {
  (skin, bar) = ("V".repeat(36), "#".repeat(36))
  wall = "VV{skin}VV VV{skin}VV VV{skin}VV"
  model = file_of([wall, "V#{skin}VV V.{bar}.V VV{skin}VV", wall])
  shows = "2. Cut 36 cubes from layer 2, row 2, column 38, toward the left (sideways)."
  expect_report(model, "--down bottom", "long_hole.txt", shows)
}
