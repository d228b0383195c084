// A slow and obvious version of the spec, for the tests to compare with. It has its own idea of
// directions, and uses the program's code only to read a model's cells.
import ./geometry { Point, Side }
import ./model { Model }

pub data Shape { inside: Set<Point>, cubes: Set<Point>, visible: Set<Point> }

pub fn shape_of(model: Model) -> Shape {
  var shape = Shape { inside: Set(), cubes: Set(), visible: Set() }
  for layer in 0..model.bounds().layers {
    for row in 0..model.bounds().rows {
      for column in 0..model.bounds().columns {
        point = Point { column, row, layer }
        shape.inside.add(point)
        if model.at(point) is not :empty { shape.cubes.add(point) }
        if model.at(point) is :visible { shape.visible.add(point) }
      }
    }
  }

  shape
}

pub fn height(point: Point, down: Side) -> Int {
  match down {
    :bottom => point.layer
    :top => -point.layer
    :left => point.column
    :right => -point.column
    :back => point.row
    :front => -point.row
  }
}

pub fn neighbors(point: Point) -> List<Point> {
  [-1, 1].flat_map(by => [
    Point { ..point, column: point.column + by },
    Point { ..point, row: point.row + by },
    Point { ..point, layer: point.layer + by },
  ])
}

// Fills every empty cell, and lets liquid run out until no more does.
pub fn Shape.trapped(self, down: Side) -> Set<Point> {
  var wet = @inside.difference(@cubes)
  loop {
    leaking = wet.keys().filter(point => neighbors(point).any(next => {
      height(next, down) <= height(point, down) and not @cubes.has(next) and not wet.has(next)
    }))

    if leaking.is_empty() { return wet }
    wet = wet.difference(Set.of(leaking))
  }
}

// Splits the cells into the groups that are joined by their faces.
pub fn groups(cells: Set<Point>) -> List<Set<Point>> {
  var found = List<Set<Point>>()
  for cell in cells {
    var merged = Set.of([cell])
    for group in found {
      if neighbors(cell).any(next => group.has(next)) { merged.add_all(group) }
    }

    found.retain(group => not group.has_any(merged))
    found.push(merged)
  }

  found
}

// Returns the groups of empty cells that have no way to the outside, not even upward.
pub fn Shape.chambers(self) -> List<Set<Point>> {
  groups(@inside.difference(@cubes))
    .filter(group => group.all(cell => neighbors(cell).all(next => @inside.has(next))))
}
