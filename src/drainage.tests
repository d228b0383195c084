import ./plain
import ./samples { at, draw, random_model }

fn trapped_list(model: Model, down: Side) -> List<Point> { trapped_cells(model, down).list() }

test "a cup holds liquid up to its rim, but only when it's upright" {
  cup = draw([
    "### ### ###",
    "### #.# #.#",
    "### ### ###",
  ])
  expect trapped_list(cup, :bottom) == [at(1, 1, 1), at(1, 1, 2)]
  expect trapped_list(cup, each(Side.bottom.others())).is_empty()
}

test "a notch in the rim lowers the level" {
  cup = draw([
    "### ### ###",
    "### #.# #..",
    "### ### ###",
  ])
  expect trapped_list(cup, :bottom) == [at(1, 1, 1)]
}

test "liquid doesn't pass between cubes that meet at an edge or a corner" {
  expect trapped_list(draw(samples.six_loose_cubes), each(Side.all)) == [at(1, 1, 1)]
}

test "liquid doesn't siphon over a wall" {
  siphon = draw(["##### ##### ##### #####", "###.# #.#.# #...# #####", "##### ##### ##### #####"])
  expect trapped_list(siphon, :bottom) == [at(1, 1, 1)]
}

test "a single cell traps nothing" {
  expect trapped_list(draw([each(".", "#")]), each(Side.all)).is_empty()
}

test "the trapped cells are those of the plain version" (seed: u64, down: Side) {
  model = random_model(seed)
  expect Set.of(trapped_list(model, down)) == plain.shape_of(model).trapped(down)
}
