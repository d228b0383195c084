import ./plain { Shape, next_toward }
import ./samples { ShortLimit, at, draw, random_hollow_model, random_model }

// Returns the numbers in a line, in order.
fn numbers(line: Str) -> List<Int> {
  line.words().filter_map(word => word.trim_chars(ascii_set(".,")).to_int())
}

// Returns the direction that a line of the list of holes gives.
fn direction(line: Str) -> Side {
  Side.all.first_where(side => line.contains("toward the {side.name} "))
    else panic("a hole has a direction")
}

// Returns the cubes that a user would cut, on reading a line of the list of holes.
fn cubes_to_cut(line: Str) -> List<Point> {
  [_, length, layer, row, column] = numbers(line) else panic("a hole has five numbers")
  var cubes: List<Point> = [at(column - 1, row - 1, layer - 1)]
  while cubes.size < length {
    cubes.push(next_toward(cubes[cubes.size - 1], direction(line)))
  }

  cubes
}

// Returns the word that a line of the list of holes has in parentheses.
fn kind(line: Str) -> Str? { line.cut('(').1.map(rest => rest.cut(')').0) }

// Returns the volume in the line that starts with these words. "No resin" has no number.
fn volume_after(report: Str, words: Str) -> Int {
  line = report.lines().first_where(line => line.starts_with(words)) else panic("a line is missing")
  numbers(line).sum()
}

// Returns the lines that list the pockets, below the line that starts with these words.
fn pockets_after(report: Str, words: Str) -> List<Str> {
  lines = report.lines()
  start = lines.find_where(line => line.starts_with(words)) else panic("a line is missing")
  below = lines[start + 1..]
  copy below[..below.find_where(line => not line.starts_with("  A ")) else below.size]
}

// Checks a volume, and the pockets that are listed below it.
fn check_resin(report: Str, words: Str, shape: Shape, down: Side) {
  expect volume_after(report, words) == shape.trapped(down).size
  var unlisted = plain.groups(shape.trapped(down))
  for line in pockets_after(report, words) {
    [volume, layer, row, column] = numbers(line) else panic("a pocket has four numbers")
    lowest = at(column - 1, row - 1, layer - 1)
    index = unlisted.find_where(group => group.has(lowest)) else panic("there's no such pocket")
    group = unlisted.remove(index)
    expect volume == group.size
    expect line.starts_with(if shape.chambers().has(group) { "  A sealed" } else { "  A cup" })
    expect group.all(cell => plain.height(cell, down) >= plain.height(lowest, down))
  }

  expect unlisted.is_empty()
}

// Follows the report as a user would, on the plain version, and checks all that it says.
fn check_report(model: Model, down: Side, max_length: Int?) {
  report = write(model, down, Options { max_length })
  before = plain.shape_of(model)
  check_resin(report, "Printed with its {down.name} down", before, down)

  var shape = before
  hole_lines = report.lines().filter(line => line.contains(". Cut "))
  for index, line in hole_lines {
    cubes = cubes_to_cut(line)
    expect numbers(line)[0] == index + 1 and cubes.size <= (max_length else cubes.size)
    expect cubes.all(cube => shape.cubes.has(cube) and not shape.visible.has(cube))
    expect shape.stays_whole(cubes)
    rise = plain.height(next_toward(cubes[0], direction(line)), down) - plain.height(cubes[0], down)
    expect (rise, kind(line)) is (-1, some("downward")) | (0, some("sideways"))
    shape = shape.without(cubes)
  }

  trapped = before.trapped(down)
  if not trapped.is_empty() { check_resin(report, "Recounted", shape, down) }

  chambers = before.chambers().size
  cups = plain.groups(trapped).size - chambers
  cut = before.cubes.size - shape.cubes.size
  row = report.lines().first_where(line => line.starts_with(down.name))
    else panic("a side has a row")
  expect numbers(row)
    == [chambers, cups, trapped.size, hole_lines.size, cut, shape.trapped(down).size]
}

test "a user who follows the printed holes does no harm, and gets the printed figures" (
  seed: u64,
  down: Side,
  max_length: ShortLimit?,
) {
  check_report(random_model(seed), down, max_length)
}

test "the same holds for many models, with each side down" {
  down = each(Side.all)
  for seed in 0..10 { check_report(random_model(u64(seed)), down, none) }
}

// Follows a report that has vents, and then plugs the drain holes.
fn check_vents(model: Model, down: Side, max_length: Int?) {
  report = write(model, down, Options { max_length, with_vents: true })
  before = plain.shape_of(model)
  var drains = List<Point>(), vents = List<Point>()
  hole_lines = report.lines().filter(line => line.contains(". Cut "))
  for index, line in hole_lines {
    (shape, cubes) = (before.without(drains + vents), cubes_to_cut(line))
    expect numbers(line)[0] == index + 1 and cubes.size <= (max_length else cubes.size)
    expect cubes.all(cube => shape.cubes.has(cube) and not shape.visible.has(cube))
    expect shape.stays_whole(cubes)
    if kind(line) == "vent" { vents.extend(cubes) } else { drains.extend(cubes) }
  }

  after = before.without(drains + vents)
  if not before.trapped(down).is_empty() { check_resin(report, "Recounted", after, down) }

  unvented = before.unvented(drains, vents, down)
  row = report.lines().first_where(line => line.starts_with(down.name))
    else panic("a side has a row")
  expect numbers(row)[3..]
    == [hole_lines.size, drains.size + vents.size, after.trapped(down).size, unvented.size]
  if unvented.is_empty() {
    expect not report.contains("No vent")
    return
  }

  expected = pockets_after(report, "Printed with").filter(line => {
    [_, layer, lowest_row, column] = numbers(line) else panic("a pocket has four numbers")
    unvented.any(chamber => chamber.has(at(column - 1, lowest_row - 1, layer - 1)))
  })

  expect pockets_after(report, "No vent can be made for:") == expected
}

test "a user who follows the printed vents does no harm, and is told of each unvented chamber" (
  seed: u64,
  down: Side,
  max_length: ShortLimit?,
) {
  check_vents(random_hollow_model(seed), down, max_length)
}

test "a hole is called downward or sideways by how the model stands on the printer" {
  bead = draw(["VVV VVV VVV", "VVV V.# VVV", "VVV VVV VVV"])
  expect write(bead, :right).contains("toward the right (downward).")
  expect write(bead, each(:bottom, :top, :front, :back)).contains("toward the right (sideways).")
  expect write(bead, :left).contains("No hole can be made.")
}

test "resin that's walled in by loose cubes is blamed on losing a piece" {
  six_loose_cubes = draw(["... .#. ...", ".#. #.# .#.", "... .#. ..."])
  expect write(six_loose_cubes, none, Options { max_length: each(none, 1) })
    .contains("remove a whole piece")
}

// Each cut that would drain more has to do one of the things that the report warns of.
fn check_reasons(model: Model, down: Side, max_length: Int?) {
  report = write(model, down, Options { max_length })
  made = report.lines().filter(line => line.contains(". Cut ")).flat_map(line => cubes_to_cut(line))
  shape = plain.shape_of(model).without(made)
  for cut in Shape { ..shape, visible: Set() }.draining_cuts(down) {
    remains =
      plain.groups(shape.cubes).map(piece => plain.groups(piece.difference(Set.of(cut.cubes))).size)
    reasons = [
      (shape.visible.has_any(Set.of(cut.cubes)), "cut a visible cube"),
      (remains.any(parts => parts > 1), "split the model"),
      (remains.has(0), "remove a whole piece"),
      (cut.cubes.size > (max_length else cut.cubes.size), "be longer than"),
    ]
    expect reasons.any(((applies, words)) => applies and report.contains(words))
  }
}

test "the reasons given for resin that's left cover every hole that would drain it" (
  seed: u64,
  down: Side,
  max_length: ShortLimit?,
) {
  check_reasons(random_model(seed), down, max_length)
}

test "the reasons hold where a loose piece is in the way" {
  // A search found this model.
  check_reasons(random_model(1196), :bottom, none)
}

test "the table is the same for any side down, and marks the side whose plan is the default" (
  seed: u64,
  down: Side,
) {
  model = random_model(seed)
  report = write(model, none)
  expect report.lines()[..9] == write(model, down).lines()[..9]
  marked = Side.all.filter(side => {
    report.lines().any(line => line.starts_with(side.name) and line.ends_with(" best"))
  })

  expect marked == [outcomes.best(outcomes.compare(model)).down]
  expect report == write(model, marked[0])
}

// Returns what should follow the parentheses in the line for a hole that's about to be cut.
// `along` is the cubes that widening should take, and `further` is those that it can.
fn plain_ending(shape: Shape, row: [Point], along: [Point], further: [Point]) -> Text {
  var ending: Text = if further.is_empty() { "." } else { ", and {further.size} more to widen it." }
  kept = along.count(cube => not further.has(cube))
  if kept > 0 {
    ending.add(" Still narrow: {kept} {if kept == 1 { "cube" } else { "cubes" }} must stay.")
  }

  if not shape.can_drill(row) { ending.add(" No drill reaches it: cut it before printing.") }
  ending
}

test "each wide hole's line gives its row, and the number of cubes that can be cut beside it" (
  seed: u64,
  down: Side,
  max_length: ShortLimit?,
) {
  model = random_hollow_model(seed)
  report = write(model, down, Options { max_length, is_wide: true })
  before = plain.shape_of(model)
  var shape = before
  hole_lines = report.lines().filter(line => line.contains(". Cut "))
  for line in hole_lines {
    (start, ending) = line.cut(')')
    row = cubes_to_cut(start)
    along = shape.cubes_along(row, direction(line), down)
    further = shape.widening(row, direction(line), down)
    expect ending == plain_ending(shape, row, along, further)
    shape = shape.without(row + further)
  }

  if not before.trapped(down).is_empty() { check_resin(report, "Recounted", shape, down) }

  figures =
    report.lines().first_where(line => line.starts_with(down.name)) else panic("a side has a row")
  expect numbers(figures)[3..]
    == [hole_lines.size, before.cubes.size - shape.cubes.size, shape.trapped(down).size]
}

// Makes the holes and vents in the listed order, and sees what each line should have warned of.
fn check_warnings(model: Model, down: Side, max_length: Int?, with_vents: Bool, is_wide: Bool) {
  var shape = plain.shape_of(model)
  report = write(model, down, Options { max_length, with_vents, is_wide })
  for line in report.lines().filter(line => line.contains(". Cut ")) {
    (start, ending) = line.cut(')')
    row = cubes_to_cut(start)
    var along = List<Point>(), further = List<Point>()
    if is_wide and kind(line) != "vent" {
      along = shape.cubes_along(row, direction(line), down)
      further = shape.widening(row, direction(line), down)
    }

    expect ending == plain_ending(shape, row, along, further)
    shape = shape.without(row + further)
  }
}

test "a line warns of just what a user would find on making the holes in order" (
  seed: u64,
  down: Side,
  max_length: ShortLimit?,
  with_vents: Bool,
  is_wide: Bool,
) {
  check_warnings(random_hollow_model(seed), down, max_length, with_vents, is_wide)
  check_warnings(random_model(seed), down, max_length, with_vents, is_wide)
}

test "the warnings are right in many models, with each side down" {
  down = each(Side.all)
  for seed in 0..10 {
    check_warnings(random_hollow_model(u64(seed)), down, none, true, seed % 2 == 0)
  }
}
