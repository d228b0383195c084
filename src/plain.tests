// A slow and obvious version of the spec, for the tests to compare with. It has its own idea of
// directions, and uses the program's code only to read a model's cells.
import ./geometry { Point, Side }
import ./model { Model }

pub data Shape { inside: Set<Point>, cubes: Set<Point>, visible: Set<Point> }

pub fn shape_of(model: Model) -> Shape {
  var shape = Shape { inside: Set(), cubes: Set(), visible: Set() }
  for layer in 0..model.bounds().layers {
    for row in 0..model.bounds().rows {
      for column in 0..model.bounds().columns {
        point = Point { column, row, layer }
        shape.inside.add(point)
        if model.at(point) is not :empty { shape.cubes.add(point) }
        if model.at(point) is :visible { shape.visible.add(point) }
      }
    }
  }

  shape
}

pub fn height(point: Point, down: Side) -> Int {
  match down {
    :bottom => point.layer
    :top => -point.layer
    :left => point.column
    :right => -point.column
    :back => point.row
    :front => -point.row
  }
}

pub fn neighbors(point: Point) -> List<Point> {
  [-1, 1].flat_map(by => [
    Point { ..point, column: point.column + by },
    Point { ..point, row: point.row + by },
    Point { ..point, layer: point.layer + by },
  ])
}

pub fn next_toward(point: Point, side: Side) -> Point {
  neighbors(point).min_by(next => height(next, side)) else panic("a cell has neighbors")
}

// Fills every empty cell, and lets liquid run out until no more does.
pub fn Shape.trapped(self, down: Side) -> Set<Point> {
  var wet = @inside.difference(@cubes)
  loop {
    leaking = wet.keys().filter(point => neighbors(point).any(next => {
      height(next, down) <= height(point, down) and not @cubes.has(next) and not wet.has(next)
    }))

    if leaking.is_empty() { return wet }
    wet = wet.difference(Set.of(leaking))
  }
}

// Splits the cells into the groups that are joined by their faces.
pub fn groups(cells: Set<Point>) -> List<Set<Point>> {
  var found = List<Set<Point>>()
  for cell in cells {
    var merged = Set.of([cell])
    for group in found {
      if neighbors(cell).any(next => group.has(next)) { merged.add_all(group) }
    }

    found.retain(group => not group.has_any(merged))
    found.push(merged)
  }

  found
}

// Returns the groups of empty cells that have no way to the outside, not even upward.
pub fn Shape.chambers(self) -> List<Set<Point>> {
  groups(@inside.difference(@cubes))
    .filter(group => group.all(cell => neighbors(cell).all(next => @inside.has(next))))
}

pub fn Shape.without(self, cut: [Point]) -> Shape {
  Shape { ..self, cubes: @cubes.difference(Set.of(cut)) }
}

// Returns the chambers of this undrilled shape that need a vent, once these cubes are cut.
pub fn Shape.unvented(self, drains: [Point], vents: [Point], down: Side) -> List<Set<Point>> {
  wet = @without(drains).without(vents).trapped(down)
  sealed = @without(vents).chambers()
  @chambers()
    .filter(chamber => not wet.has_all(chamber) and sealed.any(rest => rest.has_all(chamber)))
}

// Returns every straight row of hidden cubes, wherever it is.
pub fn Shape.hidden_rows(self) -> List<List<Point>> {
  hidden = @cubes.difference(@visible)
  var found = List<List<Point>>()
  for first in hidden {
    found.push([first])
    for second in neighbors(first) { found.extend(rows_from(hidden, first, second)[1..]) }
  }

  found
}

// Returns the rows that start at `first` and head toward its neighbor `second`, shortest first.
fn rows_from(cubes: Set<Point>, first: Point, second: Point) -> List<List<Point>> {
  var found = List<List<Point>>(), row = List<Point>(), point = first
  while cubes.has(point) {
    row.push(point)
    found.push(row)
    point.column += second.column - first.column
    point.row += second.row - first.row
    point.layer += second.layer - first.layer
  }

  found
}

// Returns whether cutting these cubes would let out any liquid.
pub fn Shape.is_drained_by(self, cut: [Point], wet: Set<Point>, down: Side) -> Bool {
  cut.any(cube => neighbors(cube).any(next => wet.has(next)))
    and not @without(cut).trapped(down).has_all(wet)
}

// A row of cubes, the trapped cell that flows into it, and the side that it points to.
pub data Cut { inlet: Point, cubes: List<Point>, toward: Side }

// Returns every row of hidden cubes that liquid could run through, from a trapped cell to one that
// drains. Some of them may split the model.
pub fn Shape.draining_cuts(self, down: Side) -> List<Cut> {
  wet = @trapped(down)
  hidden = @cubes.difference(@visible)
  var cuts = List<Cut>()
  for inlet in wet {
    for first in moves(inlet, down) {
      for ahead in moves(first, down) {
        toward = Side.all.first_where(side => next_toward(first, side) == ahead)
          else panic("a move has a direction")
        for cubes in rows_from(hidden, first, ahead) {
          // A single cube points the way that it comes out.
          outlets: List<Point> = if cubes.size == 1 {
            [ahead]
          } else {
            moves(cubes[cubes.size - 1], down)
          }

          if outlets.any(outlet => not @cubes.has(outlet) and not wet.has(outlet)) {
            cuts.push(Cut { inlet, cubes, toward })
          }
        }
      }
    }
  }

  cuts
}

// Returns the way that a hole of just this cube is said to point.
pub fn Shape.way_out(self, cube: Point, down: Side) -> Side? {
  wet = @trapped(down)
  Side.all.sorted_by(side => side != down).first_where(side => {
    next = next_toward(cube, side)
    moves(cube, down).has(next) and not @cubes.has(next) and not wet.has(next)
  })
}

fn moves(point: Point, down: Side) -> List<Point> {
  neighbors(point).filter(next => height(next, down) <= height(point, down))
}

// The lowest cut should be made first, then the shortest, and then one that points down. Ties go to
// the earliest in the file, and then to the table's earliest direction.
fn Cut.priority(self, down: Side) -> List<Int> {
  first = @cubes[0]
  preferences: List<Int> = [height(@inlet, down), @cubes.size, Int(@toward != down)]
  preferences + [first.layer, first.row, first.column, Int(@toward)]
}

// Returns the best drain hole that's allowed.
pub fn Shape.best_drain(self, down: Side, max_length: Int?) -> Cut? {
  @draining_cuts(down)
    .filter(cut => cut.cubes.size <= (max_length else cut.cubes.size))
    .sorted_by(cut => cut.priority(down))
    .first_where(cut => @stays_whole(cut.cubes))
}

// A row of cubes, the side that it points to, and its rank among vents, where the least is best.
pub data Vent { cubes: List<Point>, toward: Side, rank: List<Int> }

// Returns the best vent that's allowed in this undrilled shape, once these cubes are cut. `lowest`
// has the cell that the report calls each chamber's lowest.
pub fn Shape.best_vent(
  self,
  drains: [Point],
  vents: [Point],
  lowest: [Point],
  down: Side,
  max_length: Int?,
) -> Vent? {
  drilled = @without(drains + vents)
  plugged = @without(vents)
  sealed = Set.of(plugged.chambers().flat_map(chamber => chamber.keys()))
  once_sealed = Set.of(@chambers().flat_map(chamber => chamber.keys()))
  cut = Set.of(drains + vents)
  rows = drilled.hidden_rows().filter(row => row.size <= (max_length else row.size))
  var found = List<Vent>()
  for chamber in @unvented(drains, vents, down) {
    origin = lowest.first_where(cell => chamber.has(cell)) else panic("a chamber has a lowest cell")
    for cubes in rows.filter(row => touches(row[0], chamber)) {
      (first, last) = (cubes[0], cubes[cubes.size - 1])
      at_air = cubes.filter(cube => neighbors(cube).any(next => plugged.is_open_air(next, sealed)))
      if at_air != [last] or cubes[1..].any(cube => touches(cube, sealed)) { continue }
      if cubes.any(cube => touches(cube, cut)) { continue }

      toward = Side.all.first_where(side => {
        next = next_toward(first, side)
        if cubes.size == 1 { plugged.is_open_air(next, sealed) } else { next == cubes[1] }
      }) else panic("a vent has a direction")

      distance = [
        first.layer - origin.layer,
        first.row - origin.row,
        first.column - origin.column,
      ].sum(difference => difference.abs())
      ends_at_original_air = neighbors(last).any(next => @is_open_air(next, once_sealed))
      preferences: List<Int> = [
        Int(not ends_at_original_air),
        -height(first, down),
        cubes.size,
        -distance,
      ]
      rank = preferences + [first.layer, first.row, first.column, Int(toward)]
      found.push(Vent { cubes, toward, rank })
    }
  }

  found.sorted_by(vent => vent.rank).first_where(vent => {
    drilled.stays_whole(vent.cubes)
      and not drilled.without(vent.cubes).trapped(down).has_any(Set.of(vent.cubes))
  })
}

fn Shape.is_open_air(self, cell: Point, sealed: Set<Point>) -> Bool {
  not @cubes.has(cell) and not sealed.has(cell)
}

fn touches(cube: Point, cells: Set<Point>) -> Bool { neighbors(cube).any(next => cells.has(next)) }

// Returns whether each piece would still be there, and in one part.
pub fn Shape.stays_whole(self, cut: [Point]) -> Bool {
  groups(@cubes).all(piece => groups(piece.difference(Set.of(cut))).size == 1)
}

// Returns the cubes that a hole would lose if nothing had to stay.
pub fn Shape.cubes_along(self, row: [Point], toward: Side, down: Side) -> List<Point> {
  row.flat_map(cube => {
    Side.all.map(side => next_toward(cube, side)).filter(next => {
      is_in_line = height(next, toward) != height(cube, toward)
      @cubes.has(next) and not is_in_line and height(next, down) >= height(cube, down)
    })
  })
}

// Returns the further cubes that widen a hole, which hasn't been cut yet.
pub fn Shape.widening(self, row: [Point], toward: Side, down: Side) -> List<Point> {
  wanted = @cubes_along(row, toward, down).filter(cube => not @visible.has(cube))
  if @stays_whole(row + wanted) { return wanted }

  var cut = List<Point>()
  for cube in wanted + wanted.reversed() {
    if not cut.has(cube) and @stays_whole(row + cut + [cube]) { cut.push(cube) }
  }

  cut
}

// Pushes a drill in from each cell of the outside, and returns whether one comes to the row end on.
pub fn Shape.can_drill(self, row: [Point]) -> Bool {
  Side.all.any(toward => {
    @inside.any(start => {
      if @inside.has(next_toward(start, toward.opposite())) { return false }
      var tip = start
      while @inside.has(tip) and not @cubes.has(tip) { tip = next_toward(tip, toward) }

      var drilled: List<Point> = [tip]
      while drilled.size < row.size { drilled.push(next_toward(drilled[drilled.size - 1], toward)) }
      Set.of(drilled) == Set.of(row)
    })
  })
}
