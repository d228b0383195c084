import ./geometry { Bounds, Point, Side }

// A set of cells within a box.
pub type CellSet { pub readonly bounds: Bounds, flags: List<Bool> }
  claim @flags.size == @bounds.columns * @bounds.rows * @bounds.layers

pub fn CellSet.new(bounds: Bounds) -> CellSet {
  claim result.bounds == bounds
  claim every point: Point { not result.has(point) }

  CellSet { bounds, flags: List.filled(bounds.volume(), false) }
}

pub fn CellSet.has(self, point: Point) -> Bool {
  @bounds.has(point) and @flags[index_of(@bounds, point)]
}

pub fn CellSet.count(self) -> Int { @flags.count(flag => flag) }

pub fn CellSet.add(edit self, point: Point) {
  require @bounds.has(point)
  claim @bounds == old @bounds
  claim every other: Point { @has(other) == ((old self).has(other) or other == point) }

  @flags[index_of(@bounds, point)] = true
}

pub fn CellSet.remove(edit self, point: Point) {
  require @bounds.has(point)
  claim @bounds == old @bounds
  claim every other: Point { @has(other) == ((old self).has(other) and other != point) }

  @flags[index_of(@bounds, point)] = false
}

// Returns the box's other cells.
pub fn CellSet.complement(self) -> CellSet {
  claim result.bounds == @bounds
  claim every point: Point {
    result.has(point) == (@bounds.has(point) and not @has(point))
  }

  CellSet { bounds: @bounds, flags: @flags.map(flag => not flag) }
}

// Returns the cells that pass the test, in the order of the model's file.
pub fn CellSet.filter(self, is_wanted: fn(Point) -> Bool) -> List<Point> {
  var wanted = List<Point>()
  for index, flag in @flags {
    if not flag { continue }
    point = point_at(@bounds, index)
    if is_wanted(point) { wanted.push(point) }
  }

  wanted
}

// Removes the cells that can be reached from the starts, by steps toward these sides that stay
// within the set, and returns them.
pub fn CellSet.remove_reachable(edit self, starts: [Point], sides: [Side]) -> List<Point> {
  var reached = List<Point>()
  for start in starts { @move_to(edit reached, start) }

  var done = 0
  while done < reached.size {
    point = reached[done]
    for side in sides { @move_to(edit reached, point.step(side)) }
    done += 1
  }

  reached
}

// Splits the set into groups whose cells are joined by their faces, and visits each group.
pub fn CellSet.each_group(self, visit: fn([Point])) {
  var rest = copy self
  for index in 0..@flags.size {
    if rest.flags[index] {
      visit(rest.remove_reachable([point_at(@bounds, index)], Side.all))
    }
  }
}

fn CellSet.move_to(edit self, edit reached: List<Point>, point: Point) {
  if @has(point) {
    @remove(point)
    reached.push(point)
  }
}

fn index_of(bounds: Bounds, point: Point) -> Int {
  proved require bounds.has(point)
  claim 0 <= result < bounds.columns * bounds.rows * bounds.layers
  claim point_at(bounds, result) == point

  proof index_splits(point.layer, point.row, bounds.rows)
  proof index_splits(point.layer * bounds.rows + point.row, point.column, bounds.columns)
  (point.layer * bounds.rows + point.row) * bounds.columns + point.column
}

fn point_at(bounds: Bounds, index: Int) -> Point {
  line = index / bounds.columns
  Point { column: index % bounds.columns, row: line % bounds.rows, layer: line / bounds.rows }
}

test "a row doesn't wrap around into the next" {
  var cells = CellSet(Bounds { columns: 2, rows: 2, layers: 1 })
  cells.add(Point { column: 0, row: 1, layer: 0 })
  expect cells.count() == 1 and cells.has(Point { column: 0, row: 1, layer: 0 })
  expect not cells.has(Point { column: 2, row: 0, layer: 0 })
}
