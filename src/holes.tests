import sim
import tasks
import ./samples { at, draw }

test "a hole runs through the whole wall, and no further" {
  model = draw(["#.##.#"])
  hole = through_wall(model, at(1, 0, 0), :right) else panic("there's a wall")
  expect hole.cubes() == [at(2, 0, 0), at(3, 0, 0)]
  expect hole.outlet() == at(4, 0, 0)
  expect through_wall(model, at(1, 0, 0), :left)?.outlet() == at(-1, 0, 0)
}

test "there's no hole without a wall, or through a visible cube" {
  expect through_wall(draw([each(".", "..#", ".V##", ".#V#", ".##V")]), at(0, 0, 0), :right) is none
}

test "drilling removes the holes' cubes and no others" {
  hole = Hole { inlet: at(1, 0, 0), toward: :right, length: 2 }
  expect drill(draw(["#.##", "#V##"]), [hole]) == draw(["#...", "#V##"])
}

test "drilling refuses a hole through a visible cube, or one that splits the model" {
  hole = Hole { inlet: at(0, 0, 0), toward: :right, length: 1 }
  model = draw(each([".V.", "###"], [".#V", "V#."]))
  sim.allow_panics(1)
  expect tasks.isolated(() => drill(model, [hole])) fails _
}
