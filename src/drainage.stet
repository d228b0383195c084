// Works out where liquid stays. It moves between empty cells that share a face, sideways or
// downward, and has drained once it's outside the model's box.
import ./cell_set { CellSet }
import ./geometry { Point, Side }
import ./model { Model }

// Returns the directions in which liquid can move, when the model's side `down` faces down.
pub fn downstream(down: Side) -> List<Side> { down.opposite().others() }

// Returns the directions from which liquid can come.
pub fn upstream(down: Side) -> List<Side> { down.others() }

// Returns the empty cells that can't drain.
pub fn trapped_cells(model: Model, down: Side) -> CellSet {
  bounds = model.bounds()
  flows = downstream(down)
  var trapped = model.cubes.complement()
  outlets = trapped.filter(point => flows.any(side => not bounds.has(point.step(side))))
  _ = trapped.remove_reachable(outlets, upstream(down))
  trapped
}
