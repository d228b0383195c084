import ./samples { at, draw }

test "a hole runs through the whole wall, and no further" {
  model = draw(["#.##.#"])
  hole = through_wall(model, at(1, 0, 0), :right) else panic("there's a wall")
  expect hole.cubes() == [at(2, 0, 0), at(3, 0, 0)]
  expect hole.outlet() == at(4, 0, 0)
  expect through_wall(model, at(1, 0, 0), :left)?.outlet() == at(-1, 0, 0)
}

test "there's no hole without a wall, or through a visible cube" {
  expect through_wall(draw([each(".", "..#", ".V##", ".#V#", ".##V")]), at(0, 0, 0), :right) is none
}
