import ./plain
import ./samples { ShortLimit, draw, random_hollow_model, random_model }

fn best_side(lines: [Str]) -> Side { best(compare(draw(lines))).down }

test "a model that needs no turning stays as it's drawn" { expect best_side(["#"]) == :bottom }

test "a cup is turned over and not drilled" {
  expect best_side(["### ###", "### #.#", "### ###"]) == :top
}

test "a chamber is turned so that its one hidden cube can drain all of it" {
  expect best_side(["VVVV VVVV VVVV", "VVVV V..# VVVV", "VVVV VVVV VVVV"]) == :bottom
  expect best_side(["VVV VVV VVV VVV", "VVV V.V V.V V#V", "VVV VVV VVV VVV"]) == :top
}

test "of the sides that need as many holes, the one that cuts the fewest cubes wins" {
  // The chamber's floor is two cubes thick, and its ceiling only one.
  expect best_side(["VVV VVV VVV VVV", "V#V V#V V.V V#V", "VVV VVV VVV VVV"]) == :top
}

test "of the sides that cut as many cubes, the one that traps the least before drilling wins" {
  // The chamber's hole also drains the cup above it, which only fills when the bottom is down.
  expect best_side(["VVVV VVVV VVVV", "VVVV V.#. VV.V", "VVVV VVVV VVVV"]) == :top
}

test "the volumes are those that the plain version counts, before and after drilling" (
  seed: u64,
  down: Side,
) {
  model = random_model(seed)
  outcome = Outcome(model, down)
  shape = plain.shape_of(model)
  drilled = shape.without(outcome.holes.flat_map(hole => hole.cubes()))
  expect plain.shape_of(outcome.after.model) == drilled
  expect outcome.cubes_cut() == shape.cubes.size - drilled.cubes.size
  expect outcome.before.volume() == shape.trapped(down).size
  expect outcome.after.volume() == drilled.trapped(down).size
  expect outcome.after.pockets.sum(pocket => pocket.volume) == outcome.after.volume()

  // Drilling never traps liquid in a new place.
  expect shape.trapped(down).has_all(drilled.trapped(down))
}

test "the best side is the first of those that the plain version's figures rank highest" (
  seed: u64,
) {
  model = random_model(seed)
  shape = plain.shape_of(model)
  outcomes = compare(model)
  expect outcomes.map(outcome => outcome.down) == Side.all

  figures = outcomes.map(outcome => {
    cut = outcome.holes.flat_map(hole => hole.cubes())
    left = shape.without(cut).trapped(outcome.down).size
    (left, outcome.holes.size, cut.size, shape.trapped(outcome.down).size, Int(outcome.down))
  })

  chosen = figures[Int(best(outcomes).down)]
  expect figures.all(other => chosen <= other)
}

test "with vents, a side that leaves no chamber unvented beats one that needs fewer holes" {
  model = draw(samples.chamber_over_an_l)
  expect best(compare(model)).down == :bottom
  outcomes = compare(model, Options { with_vents: true })
  expect outcomes.map(outcome => outcome.unvented.size) == [1, 0, 1, 0, 0, 1]
  expect best(outcomes).down == :right
}

// This doesn't say what a vent is. It makes the cuts, and sees what has become of the model.
fn check_vents_do_no_harm(model: Model, down: Side, max_length: Int?, is_wide: Bool = false) {
  outcome = Outcome(model, down, Options { max_length, with_vents: true, is_wide })
  shape = plain.shape_of(model)
  var drilled = shape, plugged = shape
  for hole in outcome.holes {
    expect not shape.visible.has_any(Set.of(hole.cubes())) and drilled.stays_whole(hole.cubes())
    drilled = drilled.without(hole.cubes())
    if hole.is_vent { plugged = plugged.without(hole.cubes()) }
  }

  wet = drilled.trapped(down)
  expect not wet.has_any(shape.cubes)
  expect outcome.cubes_cut() == shape.cubes.size - drilled.cubes.size
  for chamber in plugged.chambers() {
    expect wet.has_all(chamber) != outcome.unvented.any(listed => chamber.has(listed.lowest))
  }

  without_vents = Outcome(model, down, Options { max_length, is_wide })
  expect plain.shape_of(without_vents.after.model).trapped(down).has_all(wet)
  expect outcome.after.volume() == wet.size and without_vents.unvented.is_empty()
}

test "vents harm no model, leave no more resin, and open each chamber that isn't reported" (
  seed: u64,
  down: Side,
  max_length: ShortLimit?,
) {
  check_vents_do_no_harm(random_hollow_model(seed), down, max_length)
}

test "wide holes harm no model, hold no resin, and don't count as vents" (
  seed: u64,
  down: Side,
  max_length: ShortLimit?,
) {
  check_vents_do_no_harm(random_hollow_model(seed), down, max_length, is_wide: true)
  check_vents_do_no_harm(random_model(seed), down, max_length, is_wide: true)
}

test "a chamber that drains only by the cubes that widen a hole needs a vent too" {
  model = draw(["VVVV VVVV VVVV VVVV VVVV", "VVVV V.## VV#V VV.V VVVV", "VVVV VVVV VVVV VVVV VVVV"])
  outcome = Outcome(model, :bottom, Options { with_vents: true, is_wide: true })
  expect (outcome.holes.size, outcome.after.volume(), outcome.unvented.size) == (1, 0, 2)
}
