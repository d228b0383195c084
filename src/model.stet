import ./cell_set { CellSet }
import ./geometry { Bounds, Point }

// What's in a cell, and how a model's file draws it.
pub table Cell | symbol: u8 {
  empty        | '.'
  hidden       | '#'
  visible      | 'V'
}

pub type Model { pub readonly cubes: CellSet, pub readonly visible: CellSet }
  claim @visible.bounds == @cubes.bounds
  // Only a cell that has a cube is marked as visible.
  claim every point: Point {
    if @visible.has(point) { @cubes.has(point) }
  }

// Returns a model with no cubes yet.
pub fn Model.new(bounds: Bounds) -> Model {
  Model { cubes: CellSet(bounds), visible: CellSet(bounds) }
}

pub fn Model.bounds(self) -> Bounds { @cubes.bounds }

// The cells beyond the model's box are empty.
pub fn Model.at(self, point: Point) -> Cell {
  if not @cubes.has(point) { :empty } else if @visible.has(point) { :visible } else { :hidden }
}

pub fn Model.add_cube(edit self, point: Point, is_visible: Bool) {
  require @bounds().has(point)

  @cubes.add(point)
  if is_visible { @visible.add(point) }
}

pub fn Model.remove_cube(edit self, point: Point) {
  require @at(point) is :hidden
  claim @bounds() == (old self).bounds() and @visible == old @visible
  claim every other: Point {
    @cubes.has(other) == ((old @cubes).has(other) and other != point)
  }

  @cubes.remove(point)
}

pub proof fn same_cells(a: Model, b: Model) {
  require a.bounds() == b.bounds(), every point: Point { a.at(point) == b.at(point) }
  claim identical(a, b)

  cell_set.same_cells(a.cubes, b.cubes)
  cell_set.same_cells(a.visible, b.visible)
}
