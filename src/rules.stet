// The rules for a hole and for a plan, which the claims rest on. NOTES.md and README.md give them
// in words. None of this is run, and it's kept apart from the code so that one slip can't change
// both.
import ./drainage
import ./geometry { Point, Side }
import ./holes { Hole }
import ./model { Model }
import ./widening

pub spec fn is_allowed(model: Model, down: Side, max_length: Int?, hole: Hole) -> Bool {
  is_drain(model, down, max_length, hole) and holes.is_whole_with(model, [hole])
}

// The hole is just a row of hidden cubes that's short enough, and doesn't rise. Trapped liquid can
// move into its first cube, and from its last to a place that drains.
pub spec fn is_drain(model: Model, down: Side, max_length: Int?, hole: Hole) -> Bool {
  1 <= hole.length <= (max_length else hole.length)
    and hole.widening.is_empty()
    and holes.is_hidden(model, hole)
    and is_fed(model, down, hole.first)
    and flows_onward(model, down, hole)
}

pub spec fn flows_onward(model: Model, down: Side, hole: Hole) -> Bool {
  hole.toward != down.opposite() and every last: Point {
    if hole.ends_at(last) { leads_out(model, down, last) }
  }
}

// The vent is a row of hidden cubes that's short enough. Liquid can run out of it at either end.
// Where it starts and ends, and what it touches, are left to the VentFinder.
pub spec fn is_dry_vent(model: Model, down: Side, max_length: Int?, vent: Hole) -> Bool {
  vent.is_vent
    and vent.widening.is_empty()
    and 1 <= vent.length <= (max_length else vent.length)
    and holes.is_hidden(model, vent)
    and (flows_onward(model, down, vent) or flows_back(model, down, vent))
}

pub spec fn flows_back(model: Model, down: Side, vent: Hole) -> Bool {
  vent.toward != down and leads_out(model, down, vent.first)
}

pub spec fn may_come_next(model: Model, down: Side, max_length: Int?, hole: Hole) -> Bool {
  if hole.is_vent {
    is_dry_vent(model, down, max_length, hole) and holes.is_whole_with(model, [hole])
  } else {
    is_allowed(model, down, max_length, hole)
  }
}

pub spec fn is_fed(model: Model, down: Side, cube: Point) -> Bool {
  any inlet: Point {
    drainage.can_move(inlet, cube, down)
      and not model.cubes.has(inlet)
      and not drainage.can_drain(model, down, inlet)
  }
}

pub spec fn leads_out(model: Model, down: Side, cube: Point) -> Bool {
  any outlet: Point {
    drainage.can_move(cube, outlet, down) and drainage.can_drain(model, down, outlet)
  }
}

// Before it's widened, each hole is allowed in the model as the earlier ones have left it.
pub spec fn are_allowed(model: Model, down: Side, max_length: Int?, planned: [Hole]) -> Bool {
  every index, hole in planned {
    every drilled: Model {
      if holes.is_drilled(drilled, model, planned[..index]) {
        may_come_next(drilled, down, max_length, hole.narrow())
      }
    }
  }
}

pub spec fn have_their_widths(model: Model, down: Side, is_wide: Bool, planned: [Hole]) -> Bool {
  every index, hole in planned {
    every drilled: Model {
      if holes.is_drilled(drilled, model, planned[..index]) {
        has_its_width(drilled, down, is_wide, hole)
      }
    }
  }
}

pub spec fn has_its_width(model: Model, down: Side, is_wide: Bool, hole: Hole) -> Bool {
  if is_wide and not hole.is_vent {
    widening.is_widened(model, down, hole)
  } else {
    hole.widening.is_empty()
  }
}

pub spec fn has_no_hole_left(model: Model, down: Side, max_length: Int?) -> Bool {
  every hole: Hole { not is_allowed(model, down, max_length, hole) }
}

pub spec fn all_run_dry(drilled: Model, down: Side, planned: [Hole]) -> Bool {
  every cell: Point {
    if holes.is_cut(planned, cell) { drainage.can_drain(drilled, down, cell) }
  }
}

pub spec fn has_no_vent(planned: [Hole]) -> Bool {
  every hole in planned { not hole.is_vent }
}

pub spec fn starts_with(planned: [Hole], earlier: [Hole]) -> Bool {
  earlier.size <= planned.size and every index, hole in earlier { planned[index] == hole }
}

pub spec fn adds_drain_holes(planned: [Hole], earlier: [Hole]) -> Bool {
  starts_with(planned, earlier)
    and every index in earlier.size..planned.size { not planned[index].is_vent }
}
