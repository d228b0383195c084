// Sorts trapped liquid into sealed chambers and cups.
import ./cell_set { CellSet }
import ./geometry { Point, Side }
import ./joints { are_joined }
import ./model { Model }

pub table Kind | noun: Str {
  chamber      | "sealed chamber"  // It has no opening at all.
  cup          | "cup"             // Its only ways out lead upward.
}

// A body of trapped liquid, whose cells are joined by their faces.
pub data Pocket { kind: Kind, volume: Int, lowest: Point }

// Returns the pockets that the trapped cells make up, largest first.
pub fn find(model: Model, trapped: CellSet, down: Side) -> List<Pocket> {
  claim every pocket in result { trapped.has(pocket.lowest) }
  claim every cell: Point {
    if trapped.has(cell) { is_in_one_of(result, trapped, cell) }
  }

  var found = List<Pocket>()
  var groups = trapped.groups()
  while groups.next() is some(cells) {
    invariant every cell: Point {
      if trapped.has(cell) and not groups.rest.has(cell) { is_in_one_of(found, trapped, cell) }
    }

    is_open = cells.any(cell => Side.all.any(side => is_air(model, trapped, cell.step(side))))
    lowest = lowest_cell(cells, down)
    found.push(Pocket { kind: if is_open { :cup } else { :chamber }, volume: cells.size, lowest })
  }

  found.sort_by_int(pocket => -pocket.volume)
  found
}

// Returns the cell that the report calls the lowest, of a group as `CellSet.groups` gives it.
pub fn lowest_cell(cells: [Point], down: Side) -> Point {
  cells.min_by(cell => cell.height(down)) else panic("a group has at least one cell")
}

fn is_air(model: Model, trapped: CellSet, point: Point) -> Bool {
  not model.cubes.has(point) and not trapped.has(point)
}

// The cell is in the same body of trapped liquid as the pocket's lowest.
pub spec fn Pocket.holds(self, trapped: CellSet, cell: Point) -> Bool {
  are_joined(trapped.points(), @lowest, cell)
}

pub spec fn is_in_one_of(found: [Pocket], trapped: CellSet, cell: Point) -> Bool {
  any pocket in found { pocket.holds(trapped, cell) }
}
