import ./plain { Shape, next_toward }
import ./samples { ShortLimit, at, draw, random_hollow_model, random_model }

// Returns the numbers in a line, in order.
fn numbers(line: Str) -> List<Int> {
  line.words().filter_map(word => word.trim_chars(ascii_set(".,")).to_int())
}

fn hole_lines(report: Str) -> List<Str> { report.lines().filter(line => line.contains(". Cut ")) }

// Returns the direction that a line of the list of holes gives.
fn direction(line: Str) -> Side {
  Side.all.first_where(side => line.contains("toward the {side.name} "))
    else panic("a hole has a direction")
}

// Returns the cubes that a user would cut, on reading a line of the list of holes.
fn cubes_to_cut(line: Str) -> List<Point> {
  [_, length, layer, row, column] = numbers(line) else panic("a hole has five numbers")
  var cubes: List<Point> = [at(column - 1, row - 1, layer - 1)]
  while cubes.size < length {
    cubes.push(next_toward(cubes[cubes.size - 1], direction(line)))
  }

  cubes
}

// Returns the word that a line of the list of holes has in parentheses.
fn kind(line: Str) -> Str? { line.cut('(').1.map(rest => rest.cut(')').0) }

// Returns the volume in the line that starts with these words. "No resin" has no number.
fn volume_after(report: Str, words: Str) -> Int {
  line = report.lines().first_where(line => line.starts_with(words)) else panic("a line is missing")
  numbers(line).sum()
}

// Returns the lines that list the pockets, below the line that starts with these words.
fn pockets_after(report: Str, words: Str) -> List<Str> {
  lines = report.lines()
  start = lines.find_where(line => line.starts_with(words)) else panic("a line is missing")
  below = lines[start + 1..]
  copy below[..below.find_where(line => not line.starts_with("  A ")) else below.size]
}

// Checks a volume, and the pockets that are listed below it.
fn check_resin(report: Str, words: Str, shape: Shape, down: Side) {
  expect volume_after(report, words) == shape.trapped(down).size
  var unlisted = plain.groups(shape.trapped(down))
  for line in pockets_after(report, words) {
    [volume, layer, row, column] = numbers(line) else panic("a pocket has four numbers")
    lowest = at(column - 1, row - 1, layer - 1)
    index = unlisted.find_where(group => group.has(lowest)) else panic("there's no such pocket")
    group = unlisted.remove(index)
    expect volume == group.size
    expect line.starts_with(if shape.chambers().has(group) { "  A sealed" } else { "  A cup" })
    expect group.all(cell => plain.height(cell, down) >= plain.height(lowest, down))
  }

  expect unlisted.is_empty()
}

// Returns what should follow the parentheses in the line for a hole that's about to be cut.
// `along` is the cubes that widening should take, and `further` is those that it can.
fn plain_ending(shape: Shape, row: [Point], along: [Point], further: [Point]) -> Text {
  var ending: Text = if further.is_empty() { "." } else { ", and {further.size} more to widen it." }
  kept = along.count(cube => not further.has(cube))
  if kept > 0 {
    ending.add(" Still narrow: {kept} {if kept == 1 { "cube" } else { "cubes" }} must stay.")
  }

  if not shape.can_drill(row) { ending.add(" No drill reaches it: cut it before printing.") }
  ending
}

// The cubes that a user has cut, with those that widen a hole among the drains.
type Made { drains: List<Point> = [], vents: List<Point> = [] }

// Makes the holes and vents in the listed order, and checks each line against the model as it then
// stands.
fn follow_holes(report: Str, before: Shape, down: Side, options: Options) -> Made {
  var made = Made {}
  for index, line in hole_lines(report) {
    shape = before.without(made.drains + made.vents)
    (start, ending) = line.cut(')')
    (row, toward) = (cubes_to_cut(start), direction(line))
    expect numbers(start)[0] == index + 1 and row.size <= (options.max_length else row.size)
    expect row.all(cube => shape.cubes.has(cube) and not shape.visible.has(cube))
    expect shape.stays_whole(row)
    if kind(line) == "vent" {
      expect options.with_vents and ending == plain_ending(shape, row, [], [])
      made.vents.extend(row)
      continue
    }

    rise = plain.height(next_toward(row[0], toward), down) - plain.height(row[0], down)
    expect (rise, kind(line)) is (-1, some("downward")) | (0, some("sideways"))
    var along = List<Point>(), further = List<Point>()
    if options.is_wide {
      along = shape.cubes_along(row, toward, down)
      further = shape.widening(row, toward, down)
    }

    expect ending == plain_ending(shape, row, along, further)
    made.drains.extend(row + further)
  }

  made
}

// Checks that just these chambers are listed as having no vent, in the order of the first list.
fn check_unvented(report: Str, unvented: [Set<Point>]) {
  if unvented.is_empty() {
    expect not report.contains("No vent")
    return
  }

  expected = pockets_after(report, "Printed with").filter(line => {
    [_, layer, row, column] = numbers(line) else panic("a pocket has four numbers")
    unvented.any(chamber => chamber.has(at(column - 1, row - 1, layer - 1)))
  })

  expect pockets_after(report, "No vent can be made for:") == expected
}

// Follows the report as a user would, on the plain version. Whatever the options, it checks the
// resin before and after, each hole's line with its warnings, the unvented chambers, and this
// side's row of the table.
fn check_report(model: Model, down: Side, options: Options = Options {}) {
  report = compose(model, down, options)
  before = plain.shape_of(model)
  trapped = before.trapped(down)
  check_resin(report, "Printed with its {down.name} down", before, down)

  made = follow_holes(report, before, down, options)
  after = before.without(made.drains + made.vents)
  if not trapped.is_empty() { check_resin(report, "Recounted", after, down) }

  unvented: List<Set<Point>> = if options.with_vents {
    before.unvented(made.drains, made.vents, down)
  } else {
    []
  }

  check_unvented(report, unvented)

  chambers = before.chambers().size
  var figures: List<Int> = [
    chambers,
    plain.groups(trapped).size - chambers,
    trapped.size,
    hole_lines(report).size,
    before.cubes.size - after.cubes.size,
    after.trapped(down).size,
  ]
  if options.with_vents { figures.push(unvented.size) }
  row = report.lines().first_where(line => line.starts_with(down.name))
    else panic("a side has a row")
  expect numbers(row) == figures
}

test "a user who follows the printed holes does no harm, and gets the printed figures" (
  seed: u64,
  down: Side,
  max_length: ShortLimit?,
) {
  check_report(random_model(seed), down, Options { max_length })
}

test "the printed holes and figures are right in many models, with each side down" {
  down = each(Side.all)
  for seed in 0..10 { check_report(random_model(u64(seed)), down) }
}

test "a user who follows the printed vents does no harm, and is told of each unvented chamber" (
  seed: u64,
  down: Side,
  max_length: ShortLimit?,
) {
  check_report(random_hollow_model(seed), down, Options { max_length, with_vents: true })
}

test "each wide hole's line gives its row, and the number of cubes that can be cut beside it" (
  seed: u64,
  down: Side,
  max_length: ShortLimit?,
) {
  check_report(random_hollow_model(seed), down, Options { max_length, is_wide: true })
}

test "a line warns of just what a user would find on making the holes in order" (
  seed: u64,
  down: Side,
  max_length: ShortLimit?,
  with_vents: Bool,
  is_wide: Bool,
) {
  options = Options { max_length, with_vents, is_wide }
  check_report(random_hollow_model(seed), down, options)
  check_report(random_model(seed), down, options)
}

test "the warnings are right in many models, with each side down" {
  down = each(Side.all)
  for seed in 0..10 {
    options = Options { with_vents: true, is_wide: seed % 2 == 0 }
    check_report(random_hollow_model(u64(seed)), down, options)
  }
}

test "a hole is called downward or sideways by how the model stands on the printer" {
  bead = draw(["VVV VVV VVV", "VVV V.# VVV", "VVV VVV VVV"])
  expect compose(bead, :right).contains("toward the right (downward).")
  expect compose(bead, each(:bottom, :top, :front, :back)).contains("toward the right (sideways).")
  expect compose(bead, :left).contains("No hole can be made.")
}

test "resin that's walled in by loose cubes is blamed on losing a piece" {
  model = draw(samples.six_loose_cubes)
  expect compose(model, none, Options { max_length: each(none, 1) })
    .contains("remove a whole piece")
}

// Each cut that would drain more has to do one of the things that the report warns of.
fn check_reasons(model: Model, down: Side, max_length: Int?) {
  report = compose(model, down, Options { max_length })
  made = hole_lines(report).flat_map(line => cubes_to_cut(line))
  shape = plain.shape_of(model).without(made)
  for cut in Shape { ..shape, visible: Set() }.draining_cuts(down) {
    remains =
      plain.groups(shape.cubes).map(piece => plain.groups(piece.difference(Set.of(cut.cubes))).size)
    reasons = [
      (shape.visible.has_any(Set.of(cut.cubes)), "cut a visible cube"),
      (remains.any(parts => parts > 1), "split the model"),
      (remains.has(0), "remove a whole piece"),
      (cut.cubes.size > (max_length else cut.cubes.size), "be longer than"),
    ]
    expect reasons.any(((applies, words)) => applies and report.contains(words))
  }
}

test "the reasons given for resin that's left cover every hole that would drain it" (
  seed: u64,
  down: Side,
  max_length: ShortLimit?,
) {
  check_reasons(random_model(seed), down, max_length)
}

test "the reasons hold where a loose piece is in the way" {
  // A search found this model.
  check_reasons(random_model(1196), :bottom, none)
}

test "the table is the same for any side down, and marks the side whose plan is the default" (
  seed: u64,
  down: Side,
) {
  model = random_model(seed)
  report = compose(model, none)
  expect report.lines()[..9] == compose(model, down).lines()[..9]
  marked = Side.all.filter(side => {
    report.lines().any(line => line.starts_with(side.name) and line.ends_with(" best"))
  })

  expect marked == [outcomes.best(outcomes.compare(model)).down]
  expect report == compose(model, marked[0])
}
