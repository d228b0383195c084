import sim
import tasks
import ./samples { at, draw }

test "a hole is a straight row from its first cube" {
  hole = Hole { first: at(2, 0, 0), toward: :left, length: 2 }
  expect hole.cubes() == [at(2, 0, 0), at(1, 0, 0)]
  expect hole.last() == at(1, 0, 0)
}

test "drilling removes the holes' cubes and no others" {
  hole = Hole { first: at(2, 0, 0), toward: :right, length: 2 }
  expect drill(draw(["#.##", "#V##"]), [hole]) == draw(["#...", "#V##"])
}

test "drilling refuses a hole through a visible cube, or one that splits the model" {
  hole = Hole { first: at(1, 0, 0), toward: :right, length: 1 }
  model = draw(each([".V.", "###"], [".#V", "V#."]))
  sim.allow_panics(1)
  expect tasks.isolated(() => drill(model, [hole])) fails _
}

test "the cubes that widen a hole are part of it, and are drilled with it" {
  hole = Hole { first: at(1, 0, 0), toward: :right, length: 2, widening: [at(2, 1, 0)] }
  expect hole.row() == [at(1, 0, 0), at(2, 0, 0)]
  expect hole.cubes() == [at(1, 0, 0), at(2, 0, 0), at(2, 1, 0)]
  expect drill(draw(["###", "#V#"]), [hole]) == draw(["#..", "#V."])
}

test "drilling refuses to widen a hole through a visible cube, or so that it splits the model" {
  hole = Hole { first: at(1, 0, 0), toward: :right, length: 1, widening: [at(1, 1, 0)] }
  model = draw(each([".#.", "#V."], [".#.", "###"]))
  sim.allow_panics(1)
  expect tasks.isolated(() => drill(model, [hole])) fails _
}
