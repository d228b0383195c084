import random
import ./drainage
import ./geometry { Point }
import ./plain
import ./samples { at, draw, random_hollow_model }

// Returns the lowest cell of each chamber that needs a vent, once the holes are cut.
fn needing_a_vent(model: Model, planned: [Hole], down: Side) -> List<Point> {
  before = drainage.trapped_cells(model, down)
  after = drainage.trapped_cells(holes.drill(model, planned), down)
  unvented(pockets.find(model, before, down), sealed_cells(model, planned), before, after)
    .map(chamber => chamber.lowest)
}

fn drain_at(cube: Point) -> Hole { Hole { first: cube, toward: :right, length: 1 } }

fn vent_at(cube: Point) -> Hole { Hole { ..drain_at(cube), is_vent: true } }

test "a chamber needs a vent once any of it drains, and a drain hole doesn't count as one" {
  model = draw(["VVV VVV VVV VVV", "V#V V.V V.# V#V", "VVV VVV VVV VVV"])
  (floor, wall, lid) = (at(1, 1, 0), at(2, 1, 2), at(1, 1, 3))
  expect needing_a_vent(model, [], :bottom).is_empty()
  expect needing_a_vent(model, [drain_at(each(floor, wall))], :bottom) == [at(1, 1, 1)]
  expect needing_a_vent(model, [drain_at(floor), drain_at(lid)], :bottom) == [at(1, 1, 1)]
  expect needing_a_vent(model, [drain_at(floor), vent_at(lid)], :bottom).is_empty()
}

test "a cup needs no vent" {
  cup = draw(["VVV VVV", "V#V V.V", "VVV VVV"])
  expect needing_a_vent(cup, [drain_at(at(1, 1, 0))], :bottom).is_empty()
}

test "air doesn't pass an edge" {
  model = draw(["VVV VVV VVV", "V#V V.V VV#", "VVV VVV VVV"])
  expect needing_a_vent(model, [drain_at(at(1, 1, 0)), vent_at(at(2, 1, 2))], :bottom).size == 1
}

test "the unvented chambers are those of the plain version, whichever cubes are cut" (
  seed: u64,
  down: Side,
) {
  model = random_hollow_model(seed)
  shape = plain.shape_of(model)
  var rng = random.new(seed), drains = List<Point>(), vents = List<Point>()
  for cube in shape.cubes.difference(shape.visible) {
    if rng.below(4) > 0 or not shape.without(drains + vents).stays_whole([cube]) { continue }
    if rng.below(4) > 0 { drains.push(cube) } else { vents.push(cube) }
  }

  planned = drains.map(cube => drain_at(cube)) + vents.map(cube => vent_at(cube))
  found = needing_a_vent(model, planned, down)
  expected = shape.unvented(drains, vents, down)
  expect found.size == expected.size
  expect expected.all(chamber => found.any(lowest => chamber.has(lowest)))
}
