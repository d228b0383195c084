// Words the results for the user.
import unicode
import ./geometry { Point, Side }
import ./holes { Hole }
import ./model { Model }
import ./options { Options }
import ./outcomes { Outcome }
import ./pieces
import ./pockets { Pocket }
import ./slices
import ./warnings { Warnings }

// Returns the report: a table of the six orientations, and the plan for `down`, or else for the
// best of them.
pub fn compose(model: Model, down: Side?, options: Options = Options {}) -> Text {
  all = outcomes.compare(model, options)
  best = outcomes.best(all)
  chosen = all[Int(down else best.down)]
  var sections: List<Text> = [
    describe_model(model),
    draw_table(all, best.down, options.with_vents),
    describe_trapped(chosen),
  ]
  if chosen.before.volume() > 0 {
    sections.push(list_holes(chosen))
    sections.push(describe_remains(chosen))
    if not chosen.unvented.is_empty() {
      sections.push("No vent can be made for:\n{list_pockets(chosen.unvented)}")
    }

    sections.push(slices.draw(chosen))
  }

  sections.join("\n")
}

fn describe_model(model: Model) -> Text {
  bounds = model.bounds()
  size = "{bounds.columns} wide, {bounds.rows} deep and {bounds.layers} high"
  cubes = "{model.cubes.count().with_noun("cube")} ({model.visible.count().with_commas()} visible)"
  "The model is {size}, with {cubes} in {pieces.count(model.cubes).with_noun("piece")}.\n"
}

fn draw_table(all: [Outcome], best: Side, with_vents: Bool) -> Text {
  var rows: List<List<Text>> = [
    ["Side down", "Chambers", "Cups", "Trapped", "Holes", "Cubes cut", "Still trapped"],
  ]
  if with_vents { rows[0].push("Unvented") }
  for outcome in all {
    counts = [
      outcome.before.pockets.count(pocket => pocket.kind is :chamber),
      outcome.before.pockets.count(pocket => pocket.kind is :cup),
      outcome.before.volume(),
      outcome.holes.size,
      outcome.cubes_cut(),
      outcome.after.volume(),
    ]
    var row: List<Text> = [outcome.down.name] + counts.map(count => count.with_commas())
    if with_vents { row.push(outcome.unvented.size.with_commas()) }
    if outcome.down == best { row.push("best") }
    rows.push(row)
  }

  unicode.format_table(rows, [:left, :right, :right, :right, :right, :right, :right, :right])
}

fn describe_trapped(outcome: Outcome) -> Text {
  opening = "Printed with its {outcome.down.name} down, it traps"
  volume = outcome.before.volume()
  if volume == 0 { return "{opening} no resin, and needs no holes.\n" }
  "{opening} {volume.with_noun("cell")} of resin:\n{list_pockets(outcome.before.pockets)}"
}

fn list_holes(outcome: Outcome) -> Text {
  if outcome.holes.is_empty() { return "No hole can be made.\n" }
  var text = "Holes to drill, in this order:\n"
  found = warnings.find(outcome.before.model, outcome.down, outcome.options.is_wide, outcome.holes)
  for index, hole in outcome.holes {
    text.add("  {index + 1}. {describe_hole(hole, outcome.down)}{warn(found[index])}\n")
  }

  text
}

fn describe_hole(hole: Hole, down: Side) -> Text {
  kind = if hole.is_vent { "vent" } else if hole.toward == down { "downward" } else { "sideways" }
  first_cube = place(hole.first)
  cut =
    "Cut {hole.length.with_noun("cube")} from {first_cube}, toward the {hole.toward.name} ({kind})"
  if hole.widening.is_empty() { return "{cut}." }
  "{cut}, and {hole.widening.size.with_commas()} more to widen it."
}

// Each sentence starts with a space.
fn warn(found: Warnings) -> Text {
  var text = ""
  if found.cubes_kept > 0 {
    text.add(" Still narrow: {found.cubes_kept.with_noun("cube")} must stay.")
  }

  if found.is_out_of_reach { text.add(" No drill reaches it: cut it before printing.") }
  text
}

fn describe_remains(outcome: Outcome) -> Text {
  opening = "Recounted, the drilled model traps"
  volume = outcome.after.volume()
  if volume == 0 { return "{opening} no resin.\n" }

  obstacles = if outcome.options.max_length is some(limit) {
    "cut a visible cube, split the model, remove a whole piece or be longer than {limit.with_noun("cube")}"
  } else {
    "cut a visible cube, split the model or remove a whole piece"
  }

  "{opening} {volume.with_noun("cell")} of resin:\n{list_pockets(outcome.after.pockets)}"
    + "Any straight hole sideways or down from there to a place that drains would\n{obstacles}.\n"
}

fn list_pockets(found: [Pocket]) -> Text {
  var text = ""
  for pocket in found {
    text.add("  A {pocket.kind.noun} of {pocket.volume.with_noun("cell")}")
    text.add(", lowest at {place(pocket.lowest)}.\n")
  }

  text
}

// The user counts from 1.
fn place(point: Point) -> Text {
  "layer {point.layer + 1}, row {point.row + 1}, column {point.column + 1}"
}
