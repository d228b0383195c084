import ./geometry { Bounds, Point, Side, is_step, share_a_face }
import ./joints { are_joined }

part cell_set_proofs

// A set of cells within a box.
pub type CellSet { pub readonly bounds: Bounds, flags: List<Bool> }
  claim @flags.size == @bounds.columns * @bounds.rows * @bounds.layers

pub fn CellSet.new(bounds: Bounds) -> CellSet {
  claim result.bounds == bounds
  claim every point: Point { not result.has(point) }

  CellSet { bounds, flags: List.filled(bounds.volume(), false) }
}

pub fn CellSet.has(self, point: Point) -> Bool {
  @bounds.has(point) and @flags[index_of(@bounds, point)]
}

// The same cells, for claims that compare sets in different states.
pub spec fn CellSet.points(self) -> SpecSet<Point> {
  opaque

  claim every point: Point { result.has(point) == @has(point) }
  claim result.size() == @flags.count(flag => flag)

  box = range_list(0, @flags.size).map(index => point_at(@bounds, index))
  prove every point: Point {
    if @has(point) { box[index_of(@bounds, point)] == point }
  }

  prove every index, point in box {
    index_of(@bounds, point) == index and @has(point) == @flags[index]
  }

  prove box.all_distinct(point => point)
  prove box.count(point => @has(point)) == @flags.count(flag => flag)
  cells = box.filter(point => @has(point))
  prove cells.all_distinct(point => point)
  SpecSet.of(cells)
}

// The box's other cells, for claims.
pub spec fn CellSet.gaps(self) -> SpecSet<Point> {
  opaque

  claim every point: Point {
    result.has(point) == (@bounds.has(point) and not @has(point))
  }

  box = range_list(0, @flags.size).map(index => point_at(@bounds, index))
  prove every point: Point {
    if @bounds.has(point) { box[index_of(@bounds, point)] == point }
  }

  SpecSet.of(box.filter(point => not @has(point)))
}

pub fn CellSet.count(self) -> Int {
  claim result == @points().size()

  @flags.count(flag => flag)
}

pub fn CellSet.add(edit self, point: Point) {
  require @bounds.has(point)
  claim @bounds == old @bounds
  claim every other: Point { @has(other) == ((old self).has(other) or other == point) }

  @flags[index_of(@bounds, point)] = true
}

pub fn CellSet.remove(edit self, point: Point) {
  require @bounds.has(point)
  claim @bounds == old @bounds
  claim every other: Point { @has(other) == ((old self).has(other) and other != point) }

  @flags[index_of(@bounds, point)] = false
}

// Returns the box's other cells.
pub fn CellSet.complement(self) -> CellSet {
  claim result.bounds == @bounds
  claim every point: Point {
    result.has(point) == (@bounds.has(point) and not @has(point))
  }

  CellSet { bounds: @bounds, flags: @flags.map(flag => not flag) }
}

// Returns all the cells, in the order of the model's file.
pub fn CellSet.list(self) -> List<Point> {
  claim every point: Point { result.has(point) == @has(point) }

  @filter(_ => true)
}

// Returns the cells that pass the test, in the order of the model's file.
pub fn CellSet.filter(self, is_wanted: fn(Point) -> Bool) -> List<Point> {
  claim every point: Point { result.has(point) == (@has(point) and is_wanted(point)) }

  var wanted = List<Point>()
  for index, flag in @flags {
    invariant every point: Point {
      wanted.has(point) == (@has(point) and index_of(@bounds, point) < index and is_wanted(point))
    }

    if not flag { continue }
    point = point_at(@bounds, index)
    if is_wanted(point) { wanted.push(point) }
  }

  wanted
}

// Removes the cells that can be reached from the starts, by steps toward these sides that stay
// within the set, and returns them.
pub fn CellSet.remove_reachable(edit self, starts: [Point], sides: [Side]) -> List<Point> {
  claim is_split(old self, self, result)

  // Nothing that can be reached is left.
  claim every start in starts { not @has(start) }
  claim every point in result { is_cut_off(self, point, sides) }

  // Nothing else is removed.
  claim is_trail(result, starts, sides)

  var reached = List<Point>()
  for start in starts { @move_to(edit reached, start) }

  var done = 0
  while done < reached.size {
    // The cells before `done` have no neighbor left to reach. The rest are the queue.
    invariant every i in 0..done { is_cut_off(self, reached[i], sides) }

    point = reached[done]
    for index, side in sides {
      invariant done < reached.size and reached[done] == point
      invariant is_split(old self, self, reached)
      invariant every i in 0..done { is_cut_off(self, reached[i], sides) }
      invariant is_cut_off(self, point, sides[..index])

      @move_to(edit reached, point.step(side))
    }

    done += 1
  }

  reached
}

// The cells of `whole` are shared between `kept` and `removed`.
pub spec fn is_split(whole: CellSet, kept: CellSet, removed: [Point]) -> Bool {
  kept.bounds == whole.bounds
    and every point in removed { whole.has(point) }
    and every point: Point {
      kept.has(point) == (whole.has(point) and not removed.has(point))
    }
}

// No step from the point toward one of these sides leads into the set.
pub spec fn is_cut_off(cells: CellSet, point: Point, sides: [Side]) -> Bool {
  every side in sides {
    every next: Point {
      if is_step(point, side, next) { not cells.has(next) }
    }
  }
}

// Each point is a start, or one step from an earlier point.
pub spec fn is_trail(points: [Point], starts: [Point], sides: [Side]) -> Bool {
  every i in 0..points.size {
    starts.has(points[i]) or any j in 0..i {
      any side in sides { is_step(points[j], side, points[i]) }
    }
  }
}

// Splits the set into groups whose cells are joined by their faces.
pub fn CellSet.groups(self) -> Groups {
  claim identical(result.whole, self) and identical(result.rest, self)

  Groups { whole: proof_only(self), rest: self, index: 0 }
}

// `rest` is the cells of the groups that are still to come.
pub type Groups { pub readonly whole: ProofOnly<CellSet>, pub readonly rest: CellSet, index: Size }
  claim every point: Point {
    if @rest.has(point) {
      @whole.has(point) and index_of(@rest.bounds, point) >= @index
    }
  }

pub Groups is Iterator {
  fn next(edit self) -> List<Point>? {
    claim identical(@whole, old @whole)
    claim if result is some(group) {
      is_split(old @rest, @rest, group) and every a in group {
        every b in group { are_joined(@whole.points(), a, b) }
      }
    } else {
      every point: Point { not (old @rest).has(point) }
    }

    while @index < @rest.flags.size {
      if @rest.flags[@index] {
        start = point_at(@rest.bounds, @index)
        group = @rest.remove_reachable([start], Side.all)
        proof trail_is_one_group(@whole.points(), start, group)
        return group
      }

      @index += 1
    }

    none
  }
}

pub proof fn same_cells(a: CellSet, b: CellSet) {
  require a.bounds == b.bounds, every point: Point { a.has(point) == b.has(point) }
  claim identical(a, b)

  prove every index in 0..a.flags.size { a.flags[index] == b.flags[index] } by {
    spec point = point_at(a.bounds, index)
    prove index_of(a.bounds, point) == index and a.has(point) == b.has(point)
  }
}

fn CellSet.move_to(edit self, edit reached: List<Point>, point: Point) {
  if @has(point) {
    @remove(point)
    reached.push(point)
  }
}

// Returns the position of a cell among all those of the box, in the order of the model's file.
pub fn index_of(bounds: Bounds, point: Point) -> Int {
  proved require bounds.has(point)
  claim 0 <= result < bounds.columns * bounds.rows * bounds.layers
  claim point_at(bounds, result) == point

  (point.layer * bounds.rows + point.row) * bounds.columns + point.column
}

fn point_at(bounds: Bounds, index: Int) -> Point {
  proved require 0 <= index < bounds.columns * bounds.rows * bounds.layers
  claim bounds.has(result)
  claim (result.layer * bounds.rows + result.row) * bounds.columns + result.column == index

  line = index / bounds.columns
  Point { column: index % bounds.columns, row: line % bounds.rows, layer: line / bounds.rows }
}

test "a row doesn't wrap around into the next" {
  var cells = CellSet(Bounds { columns: 2, rows: 2, layers: 1 })
  cells.add(Point { column: 0, row: 1, layer: 0 })
  expect cells.count() == 1 and cells.has(Point { column: 0, row: 1, layer: 0 })
  expect not cells.has(Point { column: 2, row: 0, layer: 0 })
}
