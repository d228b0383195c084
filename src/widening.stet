// Opens out a drain hole, as far as the rules for any cut allow.
import ./cell_set { CellSet }
import ./drainage
import ./geometry { Point, Side, share_a_face }
import ./holes { Hole, steps_to }
import ./joints { stays_whole, without }
import ./model { Model }
import ./pieces

part widening_proofs

// Cuts the cubes beside a hole whose row has just been cut, and returns them. A visible cube stays,
// and so does one that holds its piece together, or is the last of it.
pub fn widen(edit model: Model, down: Side, hole: Hole) -> List<Point> {
  claim has_lost(model, old model, result)
  claim every cube in result { is_alongside(hole, down, cube) }
  claim every cube: Point {
    if is_alongside(hole, down, cube) { has_to_stay(model, cube) }
  }

  var beside = cells_beside(hole, down), cut = List<Point>()
  prove stays_whole(model.cubes.points(), model.cubes.points())
  loop {
    invariant has_lost(model, old model, cut)
    invariant every cube: Point { beside.has(cube) == is_alongside(hole, down, cube) }

    count = cut.size
    for done, cube in beside {
      invariant if cut.size == count {
        every kept in beside[..done] { has_to_stay(model, kept) }
      }

      if model.at(cube) is :hidden and pieces.survives_cut(model.cubes, [cube]) {
        spec before = model
        model.remove_cube(cube)
        proof one_more_is_lost(old model, before, model, cut, cube)
        cut.push(cube)
      }
    }

    if cut.size == count { return cut }

    // A cube may have held only those after it, which are now gone. Going back takes a whole strip
    // that hangs from its first cube, where going forward again would take just one more.
    beside.reverse()
  }
}

// Returns how many of these cubes are where widening the hole would cut.
pub fn count_beside(cubes: CellSet, down: Side, hole: Hole) -> Int {
  claim (result > 0) == any cube: Point { cubes.has(cube) and is_alongside(hole, down, cube) }

  cells_beside(hole, down).count(cell => cubes.has(cell))
}

// Returns the cells along the hole's long sides, but not those underneath it.
fn cells_beside(hole: Hole, down: Side) -> List<Point> {
  claim every cell: Point { result.has(cell) == is_alongside(hole, down, cell) }

  hole.row().flat_map(cube => cells_around(cube, hole.toward, down))
}

fn cells_around(cube: Point, toward: Side, down: Side) -> List<Point> {
  claim every cell: Point { result.has(cell) == flanks(cube, toward, down, cell) }

  ends = [cube.step(toward), cube.step(toward.opposite())]
  cube.neighbors().filter(cell => cell != cube.step(down) and not ends.has(cell))
}

// The rule, as the notes word it.

// `model` is as it was before the hole.
pub spec fn is_widened(model: Model, down: Side, hole: Hole) -> Bool {
  every cube in hole.widening { is_alongside(hole, down, cube) } and every drilled: Model {
    every cube: Point {
      if holes.is_drilled(drilled, model, [hole]) and is_alongside(hole, down, cube) {
        has_to_stay(drilled, cube)
      }
    }
  }
}

pub spec fn is_alongside(hole: Hole, down: Side, cell: Point) -> Bool {
  any cube: Point {
    hole.passes_through(cube) and flanks(cube, hole.toward, down, cell)
  }
}

// The cell shares a face with the cube, and isn't ahead of it, behind it or underneath it.
pub spec fn flanks(cube: Point, toward: Side, down: Side, cell: Point) -> Bool {
  share_a_face(cube, cell)
    and steps_to(cube, toward, cell) != 1
    and steps_to(cell, toward, cube) != 1
    and steps_to(cube, down, cell) != 1
}

// Any cube in this cell is visible, or cutting it would split its piece or remove the last of it.
pub spec fn has_to_stay(model: Model, cell: Point) -> Bool {
  model.at(cell) is not :hidden
    or not stays_whole(model.cubes.points(), without(model.cubes.points(), [cell]))
}

// Just these hidden cubes are gone, and no piece is split or gone with them.
pub spec fn has_lost(after: Model, before: Model, cut: [Point]) -> Bool {
  drainage.is_without(after, before, cut)
    and after.visible == before.visible
    and cut.all_distinct(cube => cube)
    and every cube in cut { before.at(cube) is :hidden }
    and stays_whole(before.cubes.points(), after.cubes.points())
}
