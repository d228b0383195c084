// Works out where air can get in. It moves between empty cells that share a face, in any direction,
// but not through a drain hole, where resin is in its way.
import ./cell_set { CellSet }
import ./geometry { Side }
import ./holes { Hole }
import ./model { Model }
import ./pockets { Pocket }

// Returns the empty cells that aren't open air, once the vents among these holes are cut.
pub fn sealed_cells(model: Model, planned: [Hole]) -> CellSet {
  bounds = model.bounds()
  var sealed = model.cubes.complement()
  for cube in holes.vent_cubes(planned) { sealed.add(cube) }

  openings = sealed.filter(cell => bounds.is_on_surface(cell))
  _ = sealed.remove_reachable(openings, Side.all)
  sealed
}

// Returns those of the undrilled model's pockets from which resin drains where air can't get in.
// `before` and `after` are the trapped cells, without the holes and with them.
pub fn unvented(found: [Pocket], sealed: CellSet, before: CellSet, after: CellSet) -> List<Pocket> {
  airless = sealed.filter(cell => not after.has(cell))
  var others = copy before
  _ = others.remove_reachable(airless, Side.all)
  found.filter(pocket => not others.has(pocket.lowest))
}
