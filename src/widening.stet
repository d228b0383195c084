// Opens out a drain hole, as far as the rules for any cut allow.
import ./geometry { Point, Side }
import ./holes { Hole }
import ./model { Model }
import ./pieces

// Cuts the cubes beside a hole whose row has just been cut, and returns them. A visible cube stays,
// and so does one that holds its piece together, or is the last of it.
pub fn widen(edit model: Model, down: Side, hole: Hole) -> List<Point> {
  var beside = cells_beside(hole, down), cut = List<Point>()
  loop {
    count = cut.size
    for cube in beside {
      if model.at(cube) is :hidden and pieces.survives_cut(model.cubes, [cube]) {
        model.remove_cube(cube)
        cut.push(cube)
      }
    }

    if cut.size == count { return cut }

    // A cube may have held only those after it, which are now gone. Going back takes a whole strip
    // that hangs from its first cube, where going forward again would take just one more.
    beside.reverse()
  }
}

// Returns the cells along the hole's long sides, but not those underneath it.
fn cells_beside(hole: Hole, down: Side) -> List<Point> {
  sides = down.others().filter(side => side != hole.toward and side != hole.toward.opposite())
  hole.row().flat_map(cube => sides.map(side => cube.step(side)))
}
