import random
import ./plain
import ./samples { at, draw, random_model }

test "cubes that meet at an edge are separate pieces" {
  expect count(draw(["#.", ".#"]).cubes) == 2
  expect count(draw(["##", ".#"]).cubes) == 1
}

test "a ring survives one cut, and a bar only loses an end" {
  expect survives_cut(draw(["####", "#..#", "####"]).cubes, [at(1, 0, 0)])
  expect not survives_cut(draw(["####", "#..#", "##.#"]).cubes, [at(1, 0, 0)])
  expect survives_cut(draw(["###"]).cubes, [at(0, 0, 0), at(1, 0, 0)])
  expect not survives_cut(draw(["###"]).cubes, [at(1, 0, 0)])
}

test "a piece doesn't survive being cut away whole" {
  expect not survives_cut(draw(["##.#"]).cubes, [at(0, 0, 0), at(1, 0, 0)])
}

test "losing one piece doesn't make up for splitting another" {
  before = draw(["###.#"]).cubes
  expect are_whole(before, draw([each("###.#", ".#..#")]).cubes)
  expect not are_whole(before, draw([each("#.#.#", "###..", "#.#..")]).cubes)
}

test "a cut is survived when the plain version counts as many pieces after it" (seed: u64) {
  model = random_model(seed)
  shape = plain.shape_of(model)
  before = plain.groups(shape.cubes).size
  expect count(model.cubes) == before
  var cuts = shape.hidden_rows(), rng = random.new(seed)
  rng.shuffle(edit cuts)
  for cut in cuts.first_items(24) {
    after = plain.groups(shape.cubes.difference(Set.of(cut))).size
    expect survives_cut(model.cubes, cut) == (after == before)

    var remaining = copy model.cubes
    for cube in cut { remaining.remove(cube) }
    expect are_whole(model.cubes, remaining) == (after == before)
  }
}
