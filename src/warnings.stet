// Goes through a plan as its user would, and finds what they should know before they print.
import ./cell_set { CellSet }
import ./geometry { Bounds, Point, Side }
import ./holes { Hole, is_cut, steps_to }
import ./model { Model }
import ./widening

// `cubes_kept` counts those that widening would cut, but has to leave.
pub data Warnings { cubes_kept: Int, is_out_of_reach: Bool }

// Returns the warnings for each hole or vent, in the same order.
pub fn find(model: Model, down: Side, is_wide: Bool, planned: [Hole]) -> List<Warnings> {
  claim result.size == planned.size
  claim every index, hole in planned {
    are_right(result[index], model, down, is_wide, planned[..index], hole)
  }

  var work = Workpiece { cubes: model.cubes }, found = List<Warnings>()
  for index, hole in planned {
    invariant every cube: Point {
      work.cubes.has(cube) == is_left(model, planned[..index], cube)
    }

    invariant found.size == index and every at, done in planned[..index] {
      are_right(found[at], model, down, is_wide, planned[..at], done)
    }

    work.cut(hole.row())
    is_reached = work.lets_a_drill_into(hole)
    work.cut(hole.widening)
    is_widened = is_wide and not hole.is_vent
    cubes_kept = if is_widened { widening.count_beside(work.cubes, down, hole) } else { 0 }
    found.push(Warnings { cubes_kept, is_out_of_reach: not is_reached })
  }

  found
}

// The cubes that the cuts so far have left.
type Workpiece {
  cubes: CellSet,
  // How many cells are known to be empty, from a cell of the box's surface toward a side. Many
  // holes may be on one line, and this saves going along it again for each.
  clear_depths: Map<(Point, Side), Int> = Map(),
}
  claim every (entry, toward), depth in @clear_depths { is_clear(@cubes, entry, toward, depth) }

spec fn is_clear(cubes: CellSet, entry: Point, toward: Side, depth: Int) -> Bool {
  depth >= 0 and every cell: Point {
    if 0 <= steps_to(entry, toward, cell) < depth { not cubes.has(cell) }
  }
}

fn Workpiece.cut(edit self, cut: [Point]) {
  claim every cell: Point {
    @cubes.has(cell) == ((old @cubes).has(cell) and not cut.has(cell))
  }

  for cube in cut { @cubes.remove(cube) }
}

// The hole's row has to be cut already, but not its widening.
fn Workpiece.lets_a_drill_into(edit self, hole: Hole) -> Bool {
  claim identical(@cubes, old @cubes)
  claim result == any toward: Side {
    runs_along(hole, toward) and is_open_behind(@cubes, hole.first, toward)
  }

  for done, toward in Side.all {
    invariant every tried in Side.all[..done] {
      not (runs_along(hole, tried) and is_open_behind(@cubes, hole.first, tried))
    }

    is_in_line = hole.length == 1 or toward == hole.toward or toward == hole.toward.opposite()
    if is_in_line and @is_clear_up_to(hole.first, toward) { return true }
  }

  false
}

// Returns whether a drill that moves toward this side gets from the outside to the cell.
fn Workpiece.is_clear_up_to(edit self, cell: Point, toward: Side) -> Bool {
  require @cubes.bounds.has(cell)
  claim identical(@cubes, old @cubes)
  claim result == is_open_behind(@cubes, cell, toward)

  entry = entry_to(@cubes.bounds, cell, toward)
  distance = entry.distance_to(cell)
  var depth = @clear_depths.get((entry, toward)) else 0
  while depth < distance and not @cubes.has(entry.step(toward, depth)) {
    invariant is_clear(@cubes, entry, toward, depth)

    depth += 1
  }

  @clear_depths[(entry, toward)] = depth
  depth >= distance
}

// Returns where the line that leads toward this side, and through the cell, comes into the box.
fn entry_to(bounds: Bounds, cell: Point, toward: Side) -> Point {
  match toward {
    :bottom => Point { ..cell, layer: bounds.layers - 1 }
    :top => Point { ..cell, layer: 0 }
    :left => Point { ..cell, column: bounds.columns - 1 }
    :right => Point { ..cell, column: 0 }
    :back => Point { ..cell, row: bounds.rows - 1 }
    :front => Point { ..cell, row: 0 }
  }
}

spec fn is_open_behind(cubes: CellSet, cell: Point, toward: Side) -> Bool {
  every other: Point {
    if steps_to(other, toward, cell) >= 1 { not cubes.has(other) }
  }
}

// The rules, as their owner words them.

// `earlier` is the holes and vents that are listed before this one.
spec fn are_right(
  found: Warnings,
  model: Model,
  down: Side,
  is_wide: Bool,
  earlier: [Hole],
  hole: Hole,
) -> Bool {
  found.is_out_of_reach != is_in_reach(model, earlier, hole)
    and (found.cubes_kept > 0)
      == (is_wide and not hole.is_vent and stays_narrow(model, down, earlier, hole))
}

// The hole's row, carried on straight from one of its ends, meets no other cube.
spec fn is_in_reach(model: Model, earlier: [Hole], hole: Hole) -> Bool {
  any side: Side {
    runs_along(hole, side) and every cube: Point {
      if steps_to(cube, side, hole.first) >= 1 and is_left(model, earlier, cube) {
        hole.passes_through(cube)
      }
    }
  }
}

spec fn runs_along(hole: Hole, side: Side) -> Bool {
  hole.length == 1 or side == hole.toward or side == hole.toward.opposite()
}

spec fn stays_narrow(model: Model, down: Side, earlier: [Hole], hole: Hole) -> Bool {
  any cube: Point {
    widening.is_alongside(hole, down, cube)
      and is_left(model, earlier, cube)
      and not hole.removes(cube)
  }
}

spec fn is_left(model: Model, earlier: [Hole], cube: Point) -> Bool {
  model.cubes.has(cube) and not is_cut(earlier, cube)
}
