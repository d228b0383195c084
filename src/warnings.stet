// Goes through a plan as its user would, and finds what they should know before they print.
import ./cell_set { CellSet }
import ./geometry { Bounds, Point, Side }
import ./holes { Hole }
import ./model { Model }
import ./widening

// `cubes_kept` counts those that widening would cut, but has to leave.
pub data Warnings { cubes_kept: Int, is_out_of_reach: Bool }

// Returns the warnings for each hole or vent, in the same order.
pub fn find(model: Model, down: Side, is_wide: Bool, planned: [Hole]) -> List<Warnings> {
  var work = Workpiece { cubes: model.cubes }, found = List<Warnings>()
  for hole in planned {
    work.cut(hole.row())
    is_reached = work.lets_a_drill_into(hole)
    work.cut(hole.widening)
    is_widened = is_wide and not hole.is_vent
    cubes_kept = if is_widened { widening.count_beside(work.cubes, down, hole) } else { 0 }
    found.push(Warnings { cubes_kept, is_out_of_reach: not is_reached })
  }

  found
}

// The cubes that the cuts so far have left.
type Workpiece {
  cubes: CellSet,
  // How many cells are known to be empty, from a cell of the box's surface toward a side. Many
  // holes may be on one line, and this saves going along it again for each.
  clear_depths: Map<(Point, Side), Int> = Map(),
}

fn Workpiece.cut(edit self, cut: [Point]) {
  for cube in cut { @cubes.remove(cube) }
}

// The hole's row has to be cut already, but not its widening.
fn Workpiece.lets_a_drill_into(edit self, hole: Hole) -> Bool {
  for toward in Side.all {
    is_in_line = hole.length == 1 or toward == hole.toward or toward == hole.toward.opposite()
    if is_in_line and @is_clear_up_to(hole.first, toward) { return true }
  }

  false
}

// Returns whether a drill that moves toward this side gets from the outside to the cell.
fn Workpiece.is_clear_up_to(edit self, cell: Point, toward: Side) -> Bool {
  require @cubes.bounds.has(cell)

  entry = entry_to(@cubes.bounds, cell, toward)
  distance = entry.distance_to(cell)
  var depth = @clear_depths.get((entry, toward)) else 0
  while depth < distance and not @cubes.has(entry.step(toward, depth)) { depth += 1 }
  @clear_depths[(entry, toward)] = depth
  depth >= distance
}

// Returns where the line that leads toward this side, and through the cell, comes into the box.
fn entry_to(bounds: Bounds, cell: Point, toward: Side) -> Point {
  match toward {
    :bottom => Point { ..cell, layer: bounds.layers - 1 }
    :top => Point { ..cell, layer: 0 }
    :left => Point { ..cell, column: bounds.columns - 1 }
    :right => Point { ..cell, column: 0 }
    :back => Point { ..cell, row: bounds.rows - 1 }
    :front => Point { ..cell, row: 0 }
  }
}
