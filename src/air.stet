// Works out where air can get in. It moves between empty cells that share a face, in any direction,
// but not through a drain hole, where resin is in its way.
import ./cell_set { CellSet }
import ./geometry { Point, Side }
import ./holes { Hole }
import ./joints { are_joined }
import ./model { Model }
import ./pockets { Pocket }

// Returns the empty cells that aren't open air, once the vents among these holes are cut.
pub fn sealed_cells(model: Model, planned: [Hole]) -> CellSet {
  claim every cell: Point {
    result.has(cell)
      == (empty_when_plugged(model, planned).has(cell) and not is_open(model, planned, cell))
  }

  bounds = model.bounds()
  var sealed = model.cubes.complement()
  vents = holes.vent_cubes(planned)
  for done, cube in vents {
    invariant sealed.bounds == bounds
    invariant every cell: Point {
      sealed.has(cell)
        == (bounds.has(cell) and (not model.cubes.has(cell) or vents[..done].has(cell)))
    }

    sealed.add(cube)
  }

  spec empty = sealed
  spec cells = empty_when_plugged(model, planned)
  openings = sealed.filter(cell => bounds.is_on_surface(cell))
  open = sealed.remove_reachable(openings, Side.all)
  proof cell_set.flood_finds_the_joined(cells, empty, sealed, open, openings)
  prove every cell: Point {
    every opening: Point {
      if are_joined(cells, cell, opening) { empty.has(opening) }
    }
  } by {
    joints.joins_both_ways(cells, cells, cell, opening)
  }

  sealed
}

// Returns those of the undrilled model's pockets from which resin drains where air can't get in.
// `before` and `after` are the trapped cells, without the holes and with them.
pub fn unvented(found: [Pocket], sealed: CellSet, before: CellSet, after: CellSet) -> List<Pocket> {
  proved require every pocket in found { before.has(pocket.lowest) }
  proved require every cell: Point {
    if before.has(cell) { pockets.is_in_one_of(found, before, cell) }
  }

  claim every cell: Point {
    if before.has(cell) and sealed.has(cell) and not after.has(cell) {
      pockets.is_in_one_of(result, before, cell)
    }
  }

  claim every pocket in result {
    found.has(pocket) and any cell: Point {
      pocket.holds(before, cell) and sealed.has(cell) and not after.has(cell)
    }
  }

  airless = sealed.filter(cell => not after.has(cell))
  var others = copy before
  reached = others.remove_reachable(airless, Side.all)
  proof cell_set.flood_finds_the_joined(before.points(), before, others, reached, airless)
  prove every pocket in found {
    others.has(pocket.lowest) != any cell in airless { pocket.holds(before, cell) }
  } by {
    prove others.has(pocket.lowest) != reached.has(pocket.lowest)
  }

  found.filter(pocket => not others.has(pocket.lowest))
}

// The rule, as its owner words it.

// The cell would be open to the outside with every drain hole plugged.
pub spec fn is_open(model: Model, planned: [Hole], cell: Point) -> Bool {
  any opening: Point {
    model.bounds().is_on_surface(opening)
      and are_joined(empty_when_plugged(model, planned), cell, opening)
  }
}

pub spec fn empty_when_plugged(model: Model, planned: [Hole]) -> SpecSet<Point> {
  opaque

  claim every cell: Point {
    result.has(cell)
      == (model.bounds().has(cell)
        and (not model.cubes.has(cell) or holes.is_in_a_vent(planned, cell)))
  }

  model.cubes.gaps().union(model.cubes.points().filter(cube => holes.is_in_a_vent(planned, cube)))
}
