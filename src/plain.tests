// A slow and obvious version of the spec, for the tests to compare with. It has its own idea of
// directions, and uses the program's code only to read a model's cells.
import ./geometry { Point, Side }
import ./model { Model }

pub data Shape { inside: Set<Point>, cubes: Set<Point>, visible: Set<Point> }

pub fn shape_of(model: Model) -> Shape {
  var shape = Shape { inside: Set(), cubes: Set(), visible: Set() }
  for layer in 0..model.bounds().layers {
    for row in 0..model.bounds().rows {
      for column in 0..model.bounds().columns {
        point = Point { column, row, layer }
        shape.inside.add(point)
        if model.at(point) is not :empty { shape.cubes.add(point) }
        if model.at(point) is :visible { shape.visible.add(point) }
      }
    }
  }

  shape
}

pub fn height(point: Point, down: Side) -> Int {
  match down {
    :bottom => point.layer
    :top => -point.layer
    :left => point.column
    :right => -point.column
    :back => point.row
    :front => -point.row
  }
}

pub fn neighbors(point: Point) -> List<Point> {
  [-1, 1].flat_map(by => [
    Point { ..point, column: point.column + by },
    Point { ..point, row: point.row + by },
    Point { ..point, layer: point.layer + by },
  ])
}

// Fills every empty cell, and lets liquid run out until no more does.
pub fn Shape.trapped(self, down: Side) -> Set<Point> {
  var wet = @inside.difference(@cubes)
  loop {
    leaking = wet.keys().filter(point => neighbors(point).any(next => {
      height(next, down) <= height(point, down) and not @cubes.has(next) and not wet.has(next)
    }))

    if leaking.is_empty() { return wet }
    wet = wet.difference(Set.of(leaking))
  }
}
