import sim
import tasks
import ./samples { at, draw }

test "a hole is a straight row from its first cube" {
  hole = Hole { first: at(2, 0, 0), toward: :left, length: 2 }
  expect hole.cubes() == [at(2, 0, 0), at(1, 0, 0)]
  expect hole.last() == at(1, 0, 0)
}

test "drilling removes the holes' cubes and no others" {
  hole = Hole { first: at(2, 0, 0), toward: :right, length: 2 }
  expect drill(draw(["#.##", "#V##"]), [hole]) == draw(["#...", "#V##"])
}

test "drilling refuses a hole through a visible cube, or one that splits the model" {
  hole = Hole { first: at(1, 0, 0), toward: :right, length: 1 }
  model = draw(each([".V.", "###"], [".#V", "V#."]))
  sim.allow_panics(1)
  expect tasks.isolated(() => drill(model, [hole])) fails _
}
