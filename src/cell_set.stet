import ./geometry { Bounds, Point }

// A set of cells within a box.
pub type CellSet { pub readonly bounds: Bounds, flags: List<Bool> }

pub fn CellSet.new(bounds: Bounds) -> CellSet {
  CellSet { bounds, flags: List.filled(bounds.volume(), false) }
}

pub fn CellSet.has(self, point: Point) -> Bool {
  @bounds.has(point) and @flags[index_of(@bounds, point)]
}

pub fn CellSet.count(self) -> Int { @flags.count(flag => flag) }

pub fn CellSet.add(edit self, point: Point) {
  require @bounds.has(point)

  @flags[index_of(@bounds, point)] = true
}

fn index_of(bounds: Bounds, point: Point) -> Int {
  (point.layer * bounds.rows + point.row) * bounds.columns + point.column
}

test "a row doesn't wrap around into the next" {
  var cells = CellSet(Bounds { columns: 2, rows: 2, layers: 1 })
  cells.add(Point { column: 0, row: 1, layer: 0 })
  expect cells.count() == 1 and cells.has(Point { column: 0, row: 1, layer: 0 })
  expect not cells.has(Point { column: 2, row: 0, layer: 0 })
}
