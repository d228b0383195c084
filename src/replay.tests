// Replays a plan on the plain version, which finds every hole and vent that's allowed at each step.
import ./drainage
import ./geometry { Point, Side }
import ./holes { Hole }
import ./model { Model }
import ./options { Options }
import ./plain { Cut, Shape }
import ./planner { plan }
import ./pockets

// Checks that each hole and vent is the best that's allowed in its turn, and that none is left.
pub fn check_plan(model: Model, down: Side, options: Options = Options {}) {
  planned = plan(model, down, options)
  without_vents = plan(model, down, Options { ..options, with_vents: false })
  expect planned.first_items(without_vents.size) == without_vents

  shape = plain.shape_of(model)
  lowest = pockets.find(model, drainage.trapped_cells(model, down), down).map(found => found.lowest)
  var drains = List<Point>(), vents = List<Point>(), is_venting = false
  for index in 0..=planned.size {
    drilled = shape.without(drains + vents)
    next_drain = drilled.best_drain(down, options.max_length)
    next_vent = if options.with_vents {
      shape.best_vent(drains, vents, lowest, down, options.max_length)
    } else {
      none
    }

    // Each kind goes on until none is allowed.
    is_venting = next_vent is not none and (is_venting or next_drain is none)
    hole = planned.get(index) else {
      expect next_vent is none and next_drain is none
      return
    }

    expect hole.is_vent == is_venting
    if is_venting {
      expect hole.cubes() == next_vent?.cubes and hole.toward == next_vent?.toward
      vents.extend(hole.cubes())
    } else {
      best = next_drain else panic("no drain hole is allowed")
      check_drain_hole(drilled, down, options.is_wide, hole, best)
      drains.extend(hole.cubes())
    }
  }
}

// `shape` is as the earlier holes and vents have left it.
fn check_drain_hole(shape: Shape, down: Side, is_wide: Bool, hole: Hole, best: Cut) {
  expect hole.row() == best.cubes and hole.toward == best.toward
  if hole.length == 1 { expect hole.toward == shape.way_out(hole.first, down) }
  further: List<Point> = if is_wide { shape.widening(best.cubes, best.toward, down) } else { [] }
  expect Set.of(hole.widening) == Set.of(further)
  expect not shape.without(best.cubes + further).trapped(down).has(best.inlet)
}
