import ./geometry { Point, Side }
import ./model { Model }
import ./pieces

// A straight hole, one cube wide, through a wall. `inlet` is the empty cell that it starts beside.
pub data Hole { inlet: Point, toward: Side, length: Int }

// Returns the hole that leads from this cell to the next empty one, or none if there's no wall on
// that side, or if the hole would meet a visible cube.
pub fn through_wall(model: Model, inlet: Point, toward: Side) -> Hole? {
  var point = inlet.step(toward), length = 0
  while model.at(point) is :hidden {
    point = point.step(toward)
    length += 1
  }

  if length > 0 and model.at(point) is :empty { Hole { inlet, toward, length } } else { none }
}

// Returns the cubes that the hole removes, starting at its inlet.
pub fn Hole.cubes(self) -> List<Point> {
  List.filled_by(@length, index => @inlet.step(@toward, index + 1))
}

// Returns the empty cell where the hole comes out.
pub fn Hole.outlet(self) -> Point { @inlet.step(@toward, @length + 1) }

// Returns the hole that removes the same cubes, from the other end.
pub fn Hole.reversed(self) -> Hole {
  Hole { inlet: @outlet(), toward: @toward.opposite(), length: @length }
}

pub fn cubes_of(holes: [Hole]) -> List<Point> { holes.flat_map(hole => hole.cubes()) }

// Returns the model with these holes in it. This checks the rules for itself, and takes nothing on
// trust from whatever chose the holes.
pub fn drill(model: Model, holes: [Hole]) -> Model {
  // Every visible cube is still there.
  claim every point: Point {
    if model.at(point) is :visible { result.at(point) is :visible }
  }

  // The holes' cubes are gone, and nothing else has changed.
  claim result.bounds() == model.bounds()
  claim every point: Point {
    result.at(point) == if cubes_of(holes).has(point) { :empty } else { model.at(point) }
  }

  cut = cubes_of(holes)
  var drilled = model
  for index, cube in cut {
    invariant every point: Point {
      drilled.cubes.has(point) == (model.cubes.has(point) and not cut[..index].has(point))
    }

    if drilled.at(cube) is not :hidden { panic("a hole passes only through hidden cubes") }
    drilled.remove_cube(cube)
  }

  if not pieces.are_whole(model.cubes, drilled.cubes) { panic("no hole splits the model") }
  drilled
}
