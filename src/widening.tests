import random
import ./plain
import ./samples { at, draw, random_model }

fn widened(lines: [Str], down: Side, hole: Hole) -> Model {
  var model = holes.drill(draw(lines), [hole])
  _ = widen(edit model, down, hole)
  model
}

const block: List<Text> = ["#### #### ####", "#### #### ####", "#### #### ####"]

fn rightward(length: Int) -> Hole { Hole { first: at(1, 1, 1), toward: :right, length } }

test "a downward hole loses four more cubes for each of its own, and none beyond its ends" {
  expect widened(block, :right, rightward(2))
    == draw(["#### #..# ####", "#..# #..# #..#", "#### #..# ####"])
}

test "a sideways hole keeps the cubes underneath it, whichever side is down" {
  expect widened(block, :bottom, rightward(2))
    == draw(["#### #..# ####", "#### #..# #..#", "#### #..# ####"])
  expect widened(block, :back, rightward(2))
    == draw(["#### #### ####", "#..# #..# #..#", "#### #..# ####"])
}

test "a hole of one cube goes by the way that it points" {
  expect widened(block, :bottom, rightward(1))
    == draw(["#### #.## ####", "#### #.## #.##", "#### #.## ####"])
  expect widened(block, :bottom, Hole { ..rightward(1), toward: :bottom })
    == draw(["#### #.## ####", "#### ...# ####", "#### #.## ####"])
}

test "a visible cube stays, and the others go" {
  expect widened(["#### #V## ####", "#### #### ##V#", "#### #### ####"], :bottom, rightward(2))
    == draw(["#### #V.# ####", "#### #..# #.V#", "#### #..# ####"])
}

test "a cube stays if a part hangs from it" {
  hole = Hole { first: at(1, 1, 0), toward: :bottom, length: 1 }
  expect widened(["###. VVV.", "#### VVV.", "###. VVV."], :bottom, hole)
    == draw(["#.#. VVV.", "..## VVV.", "#.#. VVV."])
}

test "a ring is opened only once" {
  hole = Hole { first: at(1, 1, 0), toward: :bottom, length: 1 }
  expect widened(["###", "###", "###"], :bottom, hole) == draw(["###", "..#", "###"])
}

test "the last cube of a piece stays" {
  hole = Hole { first: at(0, 0, 0), toward: :bottom, length: 1 }
  expect widened(["##"], :bottom, hole) == draw([".#"])
}

test "a strip goes whole, whichever end it hangs from" {
  hole = Hole { first: at(1, 0, 0), toward: :right, length: 4 }
  expect widened([".####.", "V####."], :bottom, hole) == draw(["......", "V....."])
  expect widened([".####.", ".####V"], :bottom, hole) == draw(["......", ".....V"])
}

test "any row is widened as the plain version widens it, and in full if that's safe" (
  seed: u64,
  down: Side,
) {
  model = random_model(seed)
  shape = plain.shape_of(model)
  var rows = shape.hidden_rows(), rng = random.new(seed)
  rng.shuffle(edit rows)
  for row in rows.first_items(8).filter(row => shape.stays_whole(row)) {
    directions = down.opposite()
      .others()
      .filter(side => row.size == 1 or plain.next_toward(row[0], side) == row[1])
    toward = rng.choice(directions) else continue
    hole = Hole { first: row[0], toward, length: row.size }
    var drilled = holes.drill(model, [hole])
    cut = widen(edit drilled, down, hole)
    expect cut.size == Set.of(cut).size and plain.shape_of(drilled) == shape.without(row + cut)
    expect Set.of(cut) == Set.of(shape.widening(row, toward, down))
  }
}
