// Sorts trapped liquid into sealed chambers and cups.
import ./cell_set { CellSet }
import ./geometry { Point, Side }
import ./model { Model }

pub table Kind | noun: Str {
  chamber      | "sealed chamber"  // It has no opening at all.
  cup          | "cup"             // Its only ways out lead upward.
}

// A body of trapped liquid, whose cells are joined by their faces.
pub data Pocket { kind: Kind, volume: Int, lowest: Point }

// Returns the pockets that the trapped cells make up, largest first.
pub fn find(model: Model, trapped: CellSet, down: Side) -> List<Pocket> {
  var found = List<Pocket>()
  trapped.each_group(cells => {
    is_open = cells.any(cell => Side.all.any(side => is_air(model, trapped, cell.step(side))))
    lowest = lowest_cell(cells, down)
    found.push(Pocket { kind: if is_open { :cup } else { :chamber }, volume: cells.size, lowest })
  })

  found.sort_by_int(pocket => -pocket.volume)
  found
}

// Returns the cell that the report calls the lowest, of a group as `each_group` gives it.
pub fn lowest_cell(cells: [Point], down: Side) -> Point {
  cells.min_by(cell => cell.height(down)) else panic("a group has at least one cell")
}

fn is_air(model: Model, trapped: CellSet, point: Point) -> Bool {
  not model.cubes.has(point) and not trapped.has(point)
}
