import ./geometry { Point, Side }
import ./joints
import ./model { Model }
import ./pieces

// A straight row of cubes to cut. Liquid may enter the first and leave the last by any face, so a
// hole needn't cross a whole wall. A vent is a hole that's made to let air in.
pub data Hole {
  first: Point,
  toward: Side,
  length: Int,
  is_vent: Bool = false,
  widening: List<Point> = [],  // the further cubes that are cut beside the row
}

// Returns all the cubes that the hole removes.
pub fn Hole.cubes(self) -> List<Point> {
  claim every point: Point { result.has(point) == @removes(point) }
  claim if @cuts_each_cube_once() { result.all_distinct(cube => cube) }

  @row() + @widening
}

// Returns the cubes along the hole's length, starting with the first.
pub fn Hole.row(self) -> List<Point> {
  claim result.size == @length
  claim every index, cube in result { steps_to(@first, @toward, cube) == index }
  claim every point: Point { result.has(point) == @passes_through(point) }

  List.filled_by(@length, index => @first.step(@toward, index))
}

pub fn Hole.last(self) -> Point { @first.step(@toward, @length - 1) }

pub fn vent_cubes(holes: [Hole]) -> List<Point> {
  claim every point: Point { result.has(point) == is_in_a_vent(holes, point) }

  holes.filter(hole => hole.is_vent).flat_map(vent => vent.cubes())
}

// Returns the model with these holes in it. This checks the rules for itself too.
pub fn drill(model: Model, holes: [Hole]) -> Model {
  proved require can_be_cut(model, holes)

  // Every visible cube is still there.
  claim every point: Point {
    if model.at(point) is :visible { result.at(point) is :visible }
  }

  claim is_drilled(result, model, holes)

  var drilled = model
  for index, hole in holes {
    invariant is_drilled(drilled, model, holes[..index])

    cut(edit drilled, hole)
  }

  if not pieces.are_whole(model.cubes, drilled.cubes) { panic("no hole splits the model") }
  drilled
}

// Removes a hole's cubes.
pub fn cut(edit model: Model, hole: Hole) {
  proved require is_hidden(model, hole), hole.cuts_each_cube_once()
  claim is_drilled(model, old model, [hole])

  cubes = hole.cubes()
  for index, cube in cubes {
    invariant every point: Point {
      model.at(point) == if cubes[..index].has(point) { :empty } else { (old model).at(point) }
    }

    // So the check below never stops the program.
    prove model.at(cube) is :hidden
    if model.at(cube) is not :hidden { panic("a hole passes only through hidden cubes") }
    model.remove_cube(cube)
  }
}

// What a hole is, for the claims. This shares none of the code's tables of directions.

// Returns how many steps toward this side lead to the point, or -1 if it isn't in line.
pub spec fn steps_to(from: Point, side: Side, to: Point) -> Int {
  (columns, rows, layers) = (to.column - from.column, to.row - from.row, to.layer - from.layer)
  match side {
    :bottom if columns == 0 and rows == 0 => -layers
    :top if columns == 0 and rows == 0 => layers
    :left if rows == 0 and layers == 0 => -columns
    :right if rows == 0 and layers == 0 => columns
    :back if columns == 0 and layers == 0 => -rows
    :front if columns == 0 and layers == 0 => rows
    else => -1
  }
}

pub spec fn Hole.passes_through(self, point: Point) -> Bool {
  0 <= steps_to(@first, @toward, point) < @length
}

pub spec fn Hole.removes(self, point: Point) -> Bool {
  @passes_through(point) or @widening.has(point)
}

pub spec fn Hole.cuts_each_cube_once(self) -> Bool {
  @widening.all_distinct(cube => cube) and every cube in @widening { not @passes_through(cube) }
}

// The hole as it was chosen, before any widening.
pub spec fn Hole.narrow(self) -> Hole { Hole { ..self, widening: [] } }

pub spec fn Hole.ends_at(self, point: Point) -> Bool {
  steps_to(@first, @toward, point) == @length - 1
}

pub spec fn is_cut(holes: [Hole], point: Point) -> Bool {
  any hole in holes { hole.removes(point) }
}

pub spec fn is_in_a_vent(holes: [Hole], point: Point) -> Bool {
  any hole in holes { hole.is_vent and hole.removes(point) }
}

pub spec fn is_hidden(model: Model, hole: Hole) -> Bool {
  every point: Point {
    if hole.removes(point) { model.at(point) is :hidden }
  }
}

// Each hole cuts only hidden cubes that no earlier hole has removed.
pub spec fn can_be_cut(model: Model, holes: [Hole]) -> Bool {
  every index, hole in holes {
    hole.cuts_each_cube_once() and every point: Point {
      if hole.removes(point) {
        model.at(point) is :hidden and not is_cut(holes[..index], point)
      }
    }
  }
}

// The holes' cubes are gone, and nothing else has changed.
pub spec fn is_drilled(drilled: Model, model: Model, holes: [Hole]) -> Bool {
  drilled.bounds() == model.bounds() and every point: Point {
    drilled.at(point) == if is_cut(holes, point) { :empty } else { model.at(point) }
  }
}

// The model is whole after each of the holes, if they're made in this order.
pub spec fn keep_it_whole(model: Model, holes: [Hole]) -> Bool {
  every count in 0..holes.size + 1 { is_whole_with(model, holes[..count]) }
}

// With all of these holes in it, no piece of the model is split or gone.
pub spec fn is_whole_with(model: Model, holes: [Hole]) -> Bool {
  joints.stays_whole(model.cubes.points(), cubes_left(model, holes))
}

pub spec fn cubes_left(model: Model, holes: [Hole]) -> SpecSet<Point> {
  opaque

  claim every point: Point {
    result.has(point) == (model.cubes.has(point) and not is_cut(holes, point))
  }

  model.cubes.points().filter(cube => not is_cut(holes, cube))
}
