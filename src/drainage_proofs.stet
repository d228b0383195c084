part of drainage

// Flooding the empty cells upstream from the outlets leaves exactly those that can't drain.
proof fn flood_is_exact(
  model: Model,
  down: Side,
  sources: [Side],
  empty: CellSet,
  outlets: [Point],
  drained: [Point],
  trapped: CellSet,
) {
  require every side: Side { sources.has(side) == (side != down) }
  require empty.bounds == model.bounds()
  require every point: Point {
    empty.has(point) == (model.bounds().has(point) and not model.cubes.has(point))
  }

  require every point: Point {
    outlets.has(point) == (empty.has(point) and is_outlet(empty.bounds, down, point))
  }

  require cell_set.is_split(empty, trapped, drained), cell_set.is_trail(drained, outlets, sources)
  require every point in outlets { not trapped.has(point) }
  require every point in drained { cell_set.is_cut_off(trapped, point, sources) }
  claim holds_the_trapped_cells(trapped, model, down)

  prove every point in outlets { can_drain(model, down, point) } by {
    prove every side: Side {
      if side != down.opposite() and not empty.bounds.has(point.step(side)) {
        can_drain(model, down, point)
      }
    } by {
      drains_by_way_of(model, down, point, point.step(side))
    }
  }

  trail_drains(model, down, outlets, sources, drained, drained.size)

  prove every point: Point {
    every next: Point {
      if trapped.has(point) and can_move(point, next, down) {
        trapped.has(next) or model.cubes.has(next)
      }
    }
  } by {
    side = side_toward(point, next)
    move_is_step(point, next, down)
    prove sources.has(side.opposite()) and point.step(side) == next
  }

  watertight_cells_stay(trapped, model, down)
}

// After a cut, flooding upstream from it is enough to find the cells that still can't drain.
proof fn flood_from_cut_is_exact(
  before: Model,
  after: Model,
  down: Side,
  sources: [Side],
  was_trapped: CellSet,
  cut: [Point],
  filled: CellSet,
  drained: [Point],
  trapped: CellSet,
) {
  require every side: Side { sources.has(side) == (side != down) }
  require holds_the_trapped_cells(was_trapped, before, down), is_without(after, before, cut)
  require every cube in cut { can_drain(after, down, cube) and not trapped.has(cube) }
  require filled.bounds == was_trapped.bounds
  require every point: Point {
    filled.has(point) == (was_trapped.has(point) or cut.has(point))
  }

  require cell_set.is_split(filled, trapped, drained), cell_set.is_trail(drained, cut, sources)
  require every point in drained { cell_set.is_cut_off(trapped, point, sources) }
  claim holds_the_trapped_cells(trapped, after, down)

  trail_drains(after, down, cut, sources, drained, drained.size)
  still_drains(before, after, cut, down)
  prove every point: Point {
    every next: Point {
      if trapped.has(point) and can_move(point, next, down) {
        trapped.has(next) or after.cubes.has(next)
      }
    }
  } by {
    side = side_toward(point, next)
    move_is_step(point, next, down)
    if can_drain(before, down, next) { drains_by_way_of(before, down, point, next) }
    prove sources.has(side.opposite()) and not drained.has(next)
  }

  watertight_cells_stay(trapped, after, down)
}

// A cut never traps liquid that could drain before.
pub proof fn still_drains(before: Model, after: Model, cut: [Point], down: Side) {
  require is_without(after, before, cut)
  claim every point: Point {
    if can_drain(before, down, point) { can_drain(after, down, point) }
  }

  prove every point: Point {
    every moves: Moves {
      if gets_out(before, down, point, moves.count) { can_drain(after, down, point) }
    }
  } by {
    still_gets_out(before, after, cut, down, moves.count)
  }
}

proof fn still_gets_out(before: Model, after: Model, cut: [Point], down: Side, moves: Int) {
  require is_without(after, before, cut)
  claim every point: Point {
    if gets_out(before, down, point, moves) { gets_out(after, down, point, moves) }
  }

  decreases moves

  if moves > 0 { still_gets_out(before, after, cut, down, moves - 1) }
}

spec fn side_toward(from: Point, to: Point) -> Side {
  if to.column != from.column {
    return if to.column < from.column { :left } else { :right }
  }

  if to.row != from.row {
    return if to.row < from.row { :back } else { :front }
  }

  if to.layer < from.layer { :bottom } else { :top }
}

proof fn move_is_step(from: Point, to: Point, down: Side) {
  require can_move(from, to, down)

  spec side = side_toward(from, to)
  claim is_step(from, side, to) and is_step(to, side.opposite(), from)
  claim side != down.opposite() and side.opposite() != down
}

// First, every cell that the flood reaches can drain.

pub proof fn drains_by_way_of(model: Model, down: Side, point: Point, next: Point) {
  require not model.cubes.has(point), can_move(point, next, down)
  require not model.bounds().has(next) or can_drain(model, down, next)
  claim can_drain(model, down, point)

  if not model.bounds().has(next) {
    prove gets_out(model, down, next, 0)
    drains_in(model, down, point, Moves { count: 1 })
  } else {
    prove every moves: Moves {
      if gets_out(model, down, next, moves.count) { can_drain(model, down, point) }
    } by {
      prove moves.count > 0
      drains_in(model, down, point, Moves { count: moves.count + 1 })
    }
  }
}

proof fn drains_in(model: Model, down: Side, point: Point, moves: Moves) {
  require gets_out(model, down, point, moves.count)
  claim can_drain(model, down, point)
}

proof fn trail_drains(
  model: Model,
  down: Side,
  outlets: [Point],
  sides: [Side],
  trail: [Point],
  count: Int,
) {
  require 0 <= count <= trail.size, not sides.has(down), cell_set.is_trail(trail, outlets, sides)
  require every point in outlets { can_drain(model, down, point) }
  require every point in trail { not model.cubes.has(point) }
  claim every i in 0..count { can_drain(model, down, trail[i]) }
  decreases count

  if count > 0 {
    last = trail[count - 1]
    trail_drains(model, down, outlets, sides, trail, count - 1)
    prove every j in 0..count - 1 {
      every side in sides {
        if is_step(trail[j], side, last) { can_drain(model, down, last) }
      }
    } by {
      drains_by_way_of(model, down, last, trail[j])
    }
  }
}

// Second, no cell that the flood leaves can drain.

// Every move from one of these cells meets a cube, or leads to another of them.
spec fn is_watertight(cells: CellSet, model: Model, down: Side) -> Bool {
  cells.bounds == model.bounds() and every point: Point {
    every next: Point {
      if cells.has(point) and can_move(point, next, down) {
        cells.has(next) or model.cubes.has(next)
      }
    }
  }
}

proof fn watertight_cells_stay(cells: CellSet, model: Model, down: Side) {
  require is_watertight(cells, model, down)
  claim every point: Point {
    if cells.has(point) { not can_drain(model, down, point) }
  }

  prove every moves: Moves {
    every point: Point {
      if cells.has(point) { not gets_out(model, down, point, moves.count) }
    }
  } by {
    stay_for(cells, model, down, moves.count)
  }
}

proof fn stay_for(cells: CellSet, model: Model, down: Side, moves: Int) {
  require is_watertight(cells, model, down)
  claim every point: Point {
    if cells.has(point) { not gets_out(model, down, point, moves) }
  }

  decreases moves

  if moves > 0 { stay_for(cells, model, down, moves - 1) }
}
