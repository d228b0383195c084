import ./drainage
import ./plain
import ./samples { at, draw, random_model }

fn pockets_of(model: Model, down: Side) -> List<Pocket> {
  find(model, drainage.trapped_cells(model, down), down)
}

test "a chamber stays sealed when it's turned over, and a cup empties" {
  model = draw(["##### ##### ##### #####", "##### #.### #.#.# ###.#", "##### ##### ##### #####"])
  chamber = Pocket { kind: :chamber, volume: 2, lowest: at(1, 1, 1) }
  cup = Pocket { kind: :cup, volume: 2, lowest: at(3, 1, 2) }
  expect pockets_of(model, :bottom) == [chamber, cup]
  expect pockets_of(model, :top) == [Pocket { ..chamber, lowest: at(1, 1, 2) }]
}

test "pockets that meet at an edge are separate, and the largest comes first" {
  model = draw([
    "##### ##### #####",
    "##### #.### #####",
    "##### ##..# #####",
    "##### ##### #####",
  ])
  expect pockets_of(model, :bottom).map(pocket => pocket.volume) == [2, 1]
}

test "the pockets are those of the plain version" (seed: u64, down: Side) {
  model = random_model(seed)
  shape = plain.shape_of(model)
  chambers = shape.chambers()
  groups = plain.groups(shape.trapped(down))
  found = pockets_of(model, down)
  expect found.size == groups.size
  expect found.count(pocket => pocket.kind is :chamber) == chambers.size
  for group in groups {
    pocket = found.first_where(pocket => group.has(pocket.lowest)) else panic("a pocket is missing")
    expect pocket.volume == group.size
    expect (pocket.kind is :chamber) == chambers.has(group)
    expect group.all(cell => plain.height(cell, down) >= plain.height(pocket.lowest, down))
  }
}
