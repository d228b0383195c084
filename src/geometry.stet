// Cells, the six directions between them, and the box that holds a model.

// A cell's place, counted from 0. Columns run from left to right, rows from back to front, and
// layers from bottom to top, as the model's file has them.
pub data Point { column: Int, row: Int, layer: Int }

// A side of the model, which is also the direction in which that side faces.
pub table Side | columns: Int | rows: Int | layers: Int {
  bottom       | 0            | 0         | -1
  top          | 0            | 0         | 1
  left         | -1           | 0         | 0
  right        | 1            | 0         | 0
  front        | 0            | 1         | 0
  back         | 0            | -1        | 0
}

pub table Side.opposite(self) -> Side {
  :bottom => :top
  :top    => :bottom
  :left   => :right
  :right  => :left
  :front  => :back
  :back   => :front
}

// Returns the other five sides.
pub fn Side.others(self) -> List<Side> { Side.all.filter(side => side != self) }

// One step leads to the cell that shares this one's face on the given side.
pub fn Point.step(self, side: Side, steps: Int = 1) -> Point {
  Point {
    column: @column + side.columns * steps,
    row: @row + side.rows * steps,
    layer: @layer + side.layers * steps,
  }
}

// Returns the six cells that share a face with this one.
pub fn Point.neighbors(self) -> [Point; 6] {
  claim every other: Point { result.has(other) == share_a_face(self, other) }

  [@step(:bottom), @step(:top), @step(:left), @step(:right), @step(:front), @step(:back)]
}

pub spec fn is_step(from: Point, side: Side, to: Point) -> Bool {
  to.column == from.column + side.columns
    and to.row == from.row + side.rows
    and to.layer == from.layer + side.layers
}

pub spec fn share_a_face(a: Point, b: Point) -> Bool {
  (a.column - b.column).abs() + (a.row - b.row).abs() + (a.layer - b.layer).abs() == 1
}

// Returns a number that's greater for cells that are higher, when the side `down` faces down.
pub fn Point.height(self, down: Side) -> Int {
  -(@column * down.columns + @row * down.rows + @layer * down.layers)
}

// Adds up the differences in column, row and layer.
pub fn Point.distance_to(self, other: Point) -> Int {
  (@column - other.column).abs() + (@row - other.row).abs() + (@layer - other.layer).abs()
}

// The size of a model's box, in cells. Everything beyond it is open air.
pub data Bounds { columns: Size, rows: Size, layers: Size }

pub fn Bounds.has(self, point: Point) -> Bool {
  0 <= point.column < @columns and 0 <= point.row < @rows and 0 <= point.layer < @layers
}

// Returns whether this cell of the box shares a face with the outside.
pub fn Bounds.is_on_surface(self, point: Point) -> Bool {
  claim if @has(point) { result == point.neighbors().any(next => not @has(next)) }

  point.column == 0
    or point.column == @columns - 1
    or point.row == 0
    or point.row == @rows - 1
    or point.layer == 0
    or point.layer == @layers - 1
}

pub fn Bounds.volume(self) -> Int { @columns * @rows * @layers }

test "each side leads to a different neighbor, and its opposite leads back" {
  origin = Point { column: 0, row: 0, layer: 0 }
  neighbors = Side.all.map(side => origin.step(side))
  expect Set.of(neighbors).size == 6
  expect neighbors.all(point => point.column.abs() + point.row.abs() + point.layer.abs() == 1)
  expect Side.all.all(side => origin.step(side).step(side.opposite()) == origin)
}
