// These tests run the real main, and compare all that it prints with a file in reports/. Each also
// spells out the part of the report that it's named for.
import server/scenarios { CommandResult, run_command }
import ./main { with_tool }
import ./samples { file_of }

with scenarios

const reports = embed "reports/"

// `name` is the file that has the whole report, and `shows` is the part that the test is about.
fn expect_report(model: [u8], options: Str, name: Str, shows: Str) {
  (_, expected) = reports.first_where(((file, _)) => file == name) else panic("a report is missing")
  with_tool(() => {
    printed = run_command("- {options}", input: model)
    expect printed.stdout.contains(shows)
    expect printed == CommandResult { stdout: expected.utf8_lossy() }
  })
}

// Drain holes

test "a cup only needs turning" {
  model = file_of(["VVV VVV VVV", "V#V V.V V.V", "VVV VVV VVV"])
  shows = "Printed with its top down, it traps no resin, and needs no holes.\n"
  expect_report(model, "", "only_turned.txt", shows)
}

test "resin that's walled in by loose cubes gets no hole" {
  model = file_of(samples.six_loose_cubes)
  expect_report(model, "", "loose_cubes.txt", shows: "No hole can be made.\n")
}

test "resin that a limit on length leaves in a chamber is recounted as a cup" {
  model = file_of(samples.thick_floored_chamber)
  shows = "Recounted, the drilled model traps 1 cell of resin:\n  A cup of 1 cell,"
  expect_report(model, "--down bottom --max-length 1", "limit_leaves_resin.txt", shows)
}

test "a file with a byte order mark and CR LF is read like any other" {
  model = "\u{FEFF}" + file_of(["..VVV ..VVV ..VVV", ".VVVV V#.## ..VVV", "..VVV .VVVV ..VVV"])
  shows = "The model is 5 wide, 3 deep and 3 high, with 30 cubes (27 visible) in 1 piece.\n"
  expect_report(
    model.replace("\n", "\r\n") + "\r\n",
    "--down bottom",
    "editors_line_ends.txt",
    shows,
  )
}

test "a hole may be of any length" {
  (skin, bar) = ("V".repeat(36), "#".repeat(36))
  wall = "VV{skin}VV VV{skin}VV VV{skin}VV"
  model = file_of([wall, "V#{skin}VV V.{bar}.V VV{skin}VV", wall])
  shows = "2. Cut 36 cubes from layer 2, row 2, column 38, toward the left (sideways)."
  expect_report(model, "--down bottom", "long_hole.txt", shows)
}

// Vents

test "a vent goes as far from the lowest cell as it can" {
  model =
    file_of(["VVVVV VVVVV VVVVV", "V###V V...V VVVVV", "V###V V...V VVVVV", "VVVVV VVVVV VVVVV"])
  shows = "2. Cut 1 cube from layer 1, row 3, column 4, toward the bottom (vent).\n"
  expect_report(model, "--vents", "vent_far_corner.txt", shows)
}

test "a chamber whose only vent would touch its drain hole is reported as unvented" {
  model = file_of(["VVVV VVVV VVVV", "V##V V..V VVVV", "VVVV VVVV VVVV"])
  shows = "No vent can be made for:\n  A sealed chamber of 2 cells,"
  expect_report(model, "--vents", "vent_would_touch_hole.txt", shows)
}

test "a high vent beats a short one, and its layers are drawn" {
  model = samples.stopper
  shows = "2. Cut 2 cubes from layer 4, row 2, column 3, toward the top (vent).\n"
  expect_report(model, "--vents --down bottom", "vent_high.txt", shows)
}

test "--max-length limits a vent too" {
  model = samples.stopper
  shows = "2. Cut 1 cube from layer 1, row 2, column 4, toward the bottom (vent).\n"
  expect_report(model, "--vents --down bottom --max-length 1", "vent_within_limit.txt", shows)
}

test "a vent may lead into a chamber that's vented" {
  model = file_of([
    "VVVVV VVVVV VVVVV VVVVV VVVVV",
    "VVVVV V.#.# V.#.# V.#.# VVVVV",
    "VVVVV VVVVV VVVVV VVVVV VVVVV",
  ])
  shows = "4. Cut 1 cube from layer 4, row 2, column 3, toward the right (vent).\n"
  expect_report(model, "--vents --down bottom", "vent_into_chamber.txt", shows)
}

test "a vent can make another drain hole possible" {
  model = file_of([
    "VVVVVVV VVVVVVV VVVVVVV VVVVVVV",
    "V#V#VVV V#V##.V V...VVV VVVVVVV",
    "VVVVVVV VVVVVVV VVVVVVV VVVVVVV",
  ])
  shows = "(vent).\n  3. Cut 1 cube from layer 2, row 2, column 5, toward the left (sideways)."
  expect_report(model, "--vents --down bottom", "vent_allows_hole.txt", shows)
}

test "a cup needs no vent, and nor does a chamber that doesn't drain" {
  model = file_of(["VVVVV VVVVV VVVVV", "V#VVV V.V.V V.V#V", "VVVVV VVVVV VVVVV"])
  shows = "bottom            1     1        3      1          1              1         0\n"
  expect_report(model, "--vents --down bottom", "vent_not_needed.txt", shows)
}

test "the best side leaves the fewest chambers unvented" {
  model = file_of(samples.chamber_over_an_l)
  shows = "right             1     0        4      2          2              0         0  best\n"
  expect_report(model, "--vents", "vent_best_side.txt", shows)
}

// Wide holes

const block_with_a_bubble: List<Text> = [
  "##### ##### ##### ##### #####",
  "##### ##### ##### ##### #####",
  "##### ##### ##.## ##### #####",
  "##### ##### ##### ##### #####",
  "##### ##### ##### ##### #####",
]

test "a downward hole is widened on four sides" {
  model = file_of(block_with_a_bubble)
  shows = "toward the bottom (downward), and 8 more to widen it.\n"
  expect_report(model, "--wide", "wide_downward.txt", shows)
}

test "a sideways hole is widened on three sides" {
  model = file_of([
    "##### ##### ##### ##### #####",
    "##### ##### ##### ##### #####",
    "##### ##### ##..# ##### #####",
    "##### ##### ##### ##### #####",
    "##### ##### ##### ##### #####",
  ])
  shows = "toward the right (sideways), and 3 more to widen it.\n"
  expect_report(model, "--wide --down bottom", "wide_sideways.txt", shows)
}

test "--max-length limits a wide hole's length alone" {
  model = file_of(block_with_a_bubble)
  shows = "Cut 2 cubes from layer 3, row 3, column 2, toward the left (downward), and 8 more"
  expect_report(model, "--wide --down left --max-length 2", "wide_within_limit.txt", shows)
}

test "the next hole may drain into the cubes that widen one" {
  model = file_of([
    "####### ####### ####### ####### #######",
    "####### ####### ####### ####### #######",
    "####### ####### ##.#.## ####### #######",
    "####### ####### ####### ####### #######",
    "####### ####### ####### ####### #######",
  ])
  shows = "2. Cut 1 cube from layer 3, row 3, column 4, toward the bottom (downward),"
  expect_report(model, "--wide --down bottom", "wide_next_hole.txt", shows)
}

test "the cubes that widen the holes count in choosing the best side" {
  model = file_of([
    "###### ###### ######",
    "###### ###### ######",
    "###### ##.### ######",
    "###### ###.## ######",
    "###### ###### ######",
  ])
  shows = "left              2     0        2      2          6              0  best\n"
  expect_report(model, "--wide", "wide_best_side.txt", shows)
}

test "widening may drain another chamber" {
  model = file_of([
    "###### ###### ###### ###### ###### ###### ######",
    "###### ###### ###### ###### ###### ###### ######",
    "###### ###### ###### ###### ####.# ###### ######",
    "###### ###### ###### ###.## ###### ###### ######",
    "###### ###### ###### ###### ###### ###### ######",
    "###### ###### ###### ###### ###### ###### ######",
    "###### ###### ###### ###### ###### ###### ######",
  ])
  shows = "(sideways), and 6 more to widen it.\n\nRecounted, the drilled model traps no resin."
  expect_report(model, "--wide --down bottom", "wide_drains_two.txt", shows)
}

test "a vent isn't widened" {
  model = file_of([
    "##### ##### ##### ##### ##### ##### #####",
    "##### ##### ##### ##### ##### ##### #####",
    "##### ##### ##.## ##.## ##.## ##### #####",
    "##### ##### ##### ##### ##### ##### #####",
    "##### ##### ##### ##### ##### ##### #####",
  ])
  shows = "2. Cut 2 cubes from layer 6, row 3, column 3, toward the top (vent).\n"
  expect_report(model, "--wide --vents --down bottom", "wide_with_vent.txt", shows)
}

test "a hole with nothing beside it has the same line as a narrow one" {
  model = file_of(["V## ### .#.", "### ### #.#", "### ### .#."])
  shows = "1. Cut 1 cube from layer 3, row 1, column 2, toward the left (sideways).\n"
  expect_report(model, "--wide --down bottom", "wide_nothing_beside.txt", shows)
}

// Warnings

test "a hole in a wall between two chambers is out of a drill's reach" {
  model = file_of(["VVVVV VVVVV VVVVV", "V#VVV V.#.V VVVVV", "VVVVV VVVVV VVVVV"])
  shows = "toward the left (sideways). No drill reaches it: cut it before printing.\n"
  expect_report(model, "--down bottom", "reach_inner_wall.txt", shows)
}

test "a drill may come through an earlier hole, or from behind a hole's first cube" {
  model = file_of([
    "VVVVVVVVV VVVVVVVVV VVVVVVVVV VVVVVVVVV VVVVVVVVV",
    "VVVVVVVVV ..VV.##.# V#VVVVVVV V#VVVVVVV V.VVVVVVV",
    "VVVVVVVVV VVVVVVVVV VVVVVVVVV VVVVVVVVV VVVVVVVVV",
  ])
  shows = "  2. Cut 2 cubes from layer 2, row 2, column 6, toward the right (sideways).\n"
    + "  3. Cut 2 cubes from layer 4, row 2, column 2, toward the bottom (downward).\n"
  expect_report(model, "--down bottom", "reach_through_hole.txt", shows)
}

test "a vent may be out of a drill's reach too" {
  model = file_of([
    "VVVVVV VVVVVV VVVVVV VVVVVV",
    "V#VV#V V.VV.# V.##.V VVVVVV",
    "VVVVVV VVVVVV VVVVVV VVVVVV",
  ])
  shows = "toward the right (vent). No drill reaches it: cut it before printing.\n"
  expect_report(model, "--vents --down bottom", "reach_vent.txt", shows)
}

test "a hole whose mouth is among visible cubes is still narrow" {
  model = file_of(["VVV ### VVV VVV", "V#V ### V.V VVV", "VVV ### VVV VVV"])
  shows = "and 4 more to widen it. Still narrow: 4 cubes must stay.\n"
  expect_report(model, "--wide --down bottom", "narrow_visible_mouth.txt", shows)
}

test "a hole is still narrow where a part hangs from a cube beside it" {
  model = file_of([".#.. VVV. VVV.", "###V V.V. VVV.", ".#.. VVV. VVV."])
  shows = "and 3 more to widen it. Still narrow: 1 cube must stay.\n"
  expect_report(model, "--wide --down bottom", "narrow_hanging_part.txt", shows)
}

test "a hole that loses no further cube is narrow before it's out of reach, and a vent never is" {
  model = file_of(["VVVVV VVVVV VVVVV", "V#VVV V.#.V V#VVV", "VVVVV VVVVV VVVVV"])
  shows =
    "(sideways). Still narrow: 3 cubes must stay. No drill reaches it: cut it before printing.\n"
      + "  3. Cut 1 cube from layer 3, row 2, column 2, toward the top (vent).\n"
  expect_report(model, "--wide --vents --down bottom", "narrow_and_out_of_reach.txt", shows)
}
