// Works out where liquid stays. It moves between empty cells that share a face, sideways or
// downward, and has drained once it's outside the model's box.
import ./cell_set { CellSet }
import ./geometry { Bounds, Point, Side, is_step }
import ./model { Model }

part drainage_proofs

// Returns the directions from which liquid can come, when the model's side `down` faces down.
pub fn upstream(down: Side) -> List<Side> {
  claim every side: Side { result.has(side) == (side != down) }

  down.others()
}

// Returns the empty cells that can't drain.
pub fn trapped_cells(model: Model, down: Side) -> CellSet {
  claim holds_the_trapped_cells(result, model, down)

  bounds = model.bounds()
  sources = upstream(down)
  var trapped = model.cubes.complement()
  spec empty = trapped
  outlets = trapped.filter(point => is_outlet(bounds, down, point))
  drained = trapped.remove_reachable(outlets, sources)
  proof flood_is_exact(model, down, sources, empty, outlets, drained, trapped)
  trapped
}

// Updates the trapped cells for a cut that drains, and returns the cells that drain with it.
pub fn drain_through(
  edit trapped: CellSet,
  cut: [Point],
  down: Side,
  before: ProofOnly<Model>,
  after: ProofOnly<Model>,
) -> List<Point> {
  proved require holds_the_trapped_cells(trapped, before, down), is_without(after, before, cut)
  proved require every cube in cut { can_drain(after, down, cube) }
  claim holds_the_trapped_cells(trapped, after, down)

  // The cut fills, and then runs dry.
  for cube in cut { trapped.add(cube) }

  spec filled = trapped
  sources = upstream(down)
  drained = trapped.remove_reachable(cut, sources)
  proof flood_from_cut_is_exact(
    before,
    after,
    down,
    sources,
    old trapped,
    cut,
    filled,
    drained,
    trapped,
  )
  drained
}

pub spec fn is_without(after: Model, before: Model, cut: [Point]) -> Bool {
  after.bounds() == before.bounds() and every point: Point {
    after.cubes.has(point) == (before.cubes.has(point) and not cut.has(point))
  }
}

// Returns whether this cell is on any face of the box but the one that faces up.
fn is_outlet(bounds: Bounds, down: Side, point: Point) -> Bool {
  (point.layer == 0 and down != :top)
    or (point.layer == bounds.layers - 1 and down != :bottom)
    or (point.column == 0 and down != :right)
    or (point.column == bounds.columns - 1 and down != :left)
    or (point.row == 0 and down != :front)
    or (point.row == bounds.rows - 1 and down != :back)
}

// The rule, as the spec words it. It shares none of the code's tables of directions.

pub spec fn holds_the_trapped_cells(cells: CellSet, model: Model, down: Side) -> Bool {
  cells.bounds == model.bounds() and every point: Point {
    cells.has(point) == (not model.cubes.has(point) and not can_drain(model, down, point))
  }
}

pub spec data Moves { count: Int }

pub spec fn can_drain(model: Model, down: Side, point: Point) -> Bool {
  any moves: Moves { gets_out(model, down, point, moves.count) }
}

// Liquid here can get out of the model's box in this many moves or fewer, through empty cells.
pub spec fn gets_out(model: Model, down: Side, point: Point, moves: Int) -> Bool {
  decreases moves

  if not model.bounds().has(point) { return true }
  if moves <= 0 or model.cubes.has(point) { return false }
  any next: Point {
    can_move(point, next, down) and gets_out(model, down, next, moves - 1)
  }
}

// Liquid moves to a cell that shares a face with its own, and so never past an edge or a corner,
// and it doesn't rise.
pub spec fn can_move(from: Point, to: Point, down: Side) -> Bool {
  distance =
    (to.column - from.column).abs() + (to.row - from.row).abs() + (to.layer - from.layer).abs()
  distance == 1 and match down {
    :bottom => to.layer <= from.layer
    :top => to.layer >= from.layer
    :left => to.column <= from.column
    :right => to.column >= from.column
    :back => to.row <= from.row
    :front => to.row >= from.row
  }
}
