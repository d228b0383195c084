part of planner

proof fn whole_at_first(model: Model) {
  claim holes.keep_it_whole(model, [])

  spec cubes = model.cubes.points()
  joints.whole_if_equal(cubes, cubes, cubes, holes.cubes_left(model, []))
}

proof fn same_cut(model: Model, hole: Hole, cut: [Point]) {
  spec cubes = model.cubes.points()
  spec left = holes.cubes_left(model, [hole])

  require every point: Point { cut.has(point) == hole.removes(point) }

  claim joints.stays_whole(cubes, left) == joints.stays_whole(cubes, joints.without(cubes, cut))

  if joints.stays_whole(cubes, left) {
    joints.whole_if_equal(cubes, left, cubes, joints.without(cubes, cut))
  } else if joints.stays_whole(cubes, joints.without(cubes, cut)) {
    joints.whole_if_equal(cubes, joints.without(cubes, cut), cubes, left)
  }
}

proof fn whole_after_one_more(original: Model, chosen: [Hole], drilled: Model, hole: Hole) {
  require holes.keep_it_whole(original, chosen), holes.is_drilled(drilled, original, chosen)
  require holes.is_whole_with(drilled, [hole])
  claim holes.keep_it_whole(original, chosen + [hole])

  spec before = holes.cubes_left(original, chosen[..chosen.size])
  spec after = holes.cubes_left(original, chosen + [hole])
  joints.whole_if_equal(drilled.cubes.points(), holes.cubes_left(drilled, [hole]), before, after)
  prove holes.is_whole_with(original, chosen[..chosen.size])
  joints.whole_after_both(original.cubes.points(), before, after)
}

proof fn one_more_is_allowed(
  original: Model,
  down: Side,
  max_length: Int?,
  chosen: [Hole],
  drilled: Model,
  hole: Hole,
) {
  require are_allowed(original, down, max_length, chosen),
    holes.is_drilled(drilled, original, chosen)
  require may_come_next(drilled, down, max_length, hole.narrow())
  claim are_allowed(original, down, max_length, chosen + [hole])

  prove every other: Model {
    if holes.is_drilled(other, original, chosen) {
      may_come_next(other, down, max_length, hole.narrow())
    }
  } by {
    model.same_cells(other, drilled)
  }
}

proof fn one_more_has_its_width(
  original: Model,
  down: Side,
  is_wide: Bool,
  chosen: [Hole],
  drilled: Model,
  hole: Hole,
) {
  require have_their_widths(original, down, is_wide, chosen),
    holes.is_drilled(drilled, original, chosen)
  require has_its_width(drilled, down, is_wide, hole)
  claim have_their_widths(original, down, is_wide, chosen + [hole])

  prove every other: Model {
    if holes.is_drilled(other, original, chosen) { has_its_width(other, down, is_wide, hole) }
  } by {
    model.same_cells(other, drilled)
  }
}

proof fn widened_in_any_copy(before: Model, drilled: Model, down: Side, hole: Hole) {
  require holes.is_drilled(drilled, before, [hole])
  require every cube in hole.widening { widening.is_alongside(hole, down, cube) }
  require every cube: Point {
    if widening.is_alongside(hole, down, cube) { widening.has_to_stay(drilled, cube) }
  }

  claim widening.is_widened(before, down, hole)

  prove every other: Model {
    if holes.is_drilled(other, before, [hole]) { identical(other, drilled) }
  } by {
    model.same_cells(other, drilled)
  }
}

// Each cell of a new hole drains by way of the next one, and the last by way of the outlet.
proof fn hole_runs_dry(
  before: Model,
  after: Model,
  down: Side,
  hole: Hole,
  cubes: [Point],
  from: Int,
) {
  require flows_onward(before, down, hole), drainage.is_without(after, before, cubes)
  require cubes.size == hole.length, 0 <= from <= cubes.size
  require every index, cube in cubes { holes.steps_to(hole.first, hole.toward, cube) == index }
  claim every index in from..cubes.size { drainage.can_drain(after, down, cubes[index]) }
  decreases cubes.size - from

  if from < cubes.size {
    hole_runs_dry(before, after, down, hole, cubes, from + 1)
    drainage.still_drains(before, after, cubes, down)
    if from + 1 < cubes.size { prove drainage.can_move(cubes[from], cubes[from + 1], down) }

    prove every next: Point {
      if drainage.can_move(cubes[from], next, down) and drainage.can_drain(after, down, next) {
        drainage.can_drain(after, down, cubes[from])
      }
    } by {
      drainage.drains_by_way_of(after, down, cubes[from], next)
    }
  }
}

// A vent may drain the other way, back through its first cube.
proof fn vent_runs_back(
  before: Model,
  after: Model,
  down: Side,
  vent: Hole,
  cubes: [Point],
  count: Int,
) {
  require flows_back(before, down, vent), drainage.is_without(after, before, cubes)
  require 0 <= count <= cubes.size
  require every index, cube in cubes { holes.steps_to(vent.first, vent.toward, cube) == index }
  claim every index in 0..count { drainage.can_drain(after, down, cubes[index]) }
  decreases count

  if count > 0 {
    spec cube = cubes[count - 1]
    vent_runs_back(before, after, down, vent, cubes, count - 1)
    drainage.still_drains(before, after, cubes, down)
    if count > 1 { prove drainage.can_move(cube, cubes[count - 2], down) }

    prove every next: Point {
      if drainage.can_move(cube, next, down) and drainage.can_drain(after, down, next) {
        drainage.can_drain(after, down, cube)
      }
    } by {
      drainage.drains_by_way_of(after, down, cube, next)
    }
  }
}

// `drill` makes its own copy of the drilled model, which has to be the same as the planner's.
proof fn same_in_any_copy(
  original: Model,
  down: Side,
  max_length: Int?,
  chosen: [Hole],
  drilled: Model,
) {
  require holes.is_drilled(drilled, original, chosen), has_no_hole_left(drilled, down, max_length)
  require all_run_dry(drilled, down, chosen)
  claim every other: Model {
    if holes.is_drilled(other, original, chosen) {
      has_no_hole_left(other, down, max_length) and all_run_dry(other, down, chosen)
    }
  } by {
    model.same_cells(other, drilled)
  }
}

// Why a round that adds no hole shows that none is left.

// Nothing has changed, except that there may be more holes to try.
spec fn Planner.only_offered(self, earlier: Planner) -> Bool {
  identical(self, Planner { ..earlier, candidates: @candidates, grown_through: @grown_through })
    and every candidate in earlier.candidates.items() { @candidates.items().has(candidate) }
}

// The hole is allowed, and couldn't start at a later cube instead.
spec fn is_needed(model: Model, down: Side, max_length: Int?, hole: Hole) -> Bool {
  is_allowed(model, down, max_length, hole) and every later: Point {
    if is_held(model, hole) and hole.passes_through(later) and later != hole.first {
      not is_fed(model, down, later)
    }
  }
}

// The hole's first cube is joined to one that isn't next in its row.
spec fn is_held(model: Model, hole: Hole) -> Bool {
  any holder: Point { holds(model, hole, holder) }
}

spec fn holds(model: Model, hole: Hole, holder: Point) -> Bool {
  model.cubes.has(holder)
    and share_a_face(hole.first, holder)
    and holes.steps_to(hole.first, hole.toward, holder) != 1
}

spec fn will_try(candidates: [Candidate], hole: Hole, down: Side) -> Bool {
  any candidate in candidates { grows_into(candidate.hole(), hole, down) }
}

// The model is the same, and each needed hole that was going to be tried still is.
spec fn Planner.has_lost_no_hole(self, earlier: Planner) -> Bool {
  identical(@model, earlier.model) and every needed: Hole {
    if is_needed(@model, @down, @max_length, needed)
        and will_try(earlier.candidates.items(), needed, @down) {
      will_try(@candidates.items(), needed, @down)
    }
  }
}

// A single cube doesn't grow, and it's the same cut whichever way it points.
spec fn grows_into(start: Hole, hole: Hole, down: Side) -> Bool {
  start.first == hole.first
    and if hole.length == 1 {
      start.length == 1 and start.toward != down.opposite()
    } else {
      start.toward == hole.toward and 2 <= start.length <= hole.length
    }
}

proof fn same_cubes_are_refused(model: Model, down: Side, max_length: Int?, hole: Hole) {
  require hole.widening.is_empty(), not is_allowed(model, down, max_length, hole)
  claim every other: Hole {
    if other.length == hole.length and grows_into(hole, other, down) {
      not is_allowed(model, down, max_length, other)
    }
  } by {
    spec cubes = model.cubes.points()
    if other.widening.is_empty() and holes.is_whole_with(model, [other]) {
      joints.whole_if_equal(
        cubes,
        holes.cubes_left(model, [other]),
        cubes,
        holes.cubes_left(model, [hole]),
      )
    }
  }
}

proof fn nothing_longer_is_needed(model: Model, down: Side, max_length: Int?, hole: Hole) {
  require hole.length > 1, is_held(model, hole)
  require every last: Point {
    if hole.ends_at(last) { is_fed(model, down, last) }
  }

  claim every longer: Hole {
    if grows_into(hole, longer, down) { not is_needed(model, down, max_length, longer) }
  } by {
    if grows_into(hole, longer, down) and is_drain(model, down, max_length, longer) {
      stays_in_the_box(model, longer, hole.length - 1)
      prove hole.ends_at(hole.last()) and longer.passes_through(hole.last())
    }
  }
}

// A hidden hole is inside the model's box, so stepping along it can't overflow.
proof fn stays_in_the_box(model: Model, hole: Hole, steps: Int) {
  require holes.is_hidden(model, hole), 0 <= steps < hole.length
  claim model.bounds().has(hole.first) and steps < 1 << 57

  if steps >= 1 << 57 {
    prove hole.passes_through(hole.first.step(hole.toward, 1 << 57))
  }
}

proof fn none_left_if_none_needed(model: Model, down: Side, max_length: Int?) {
  require every hole: Hole { not is_needed(model, down, max_length, hole) }
  claim every hole: Hole { not is_allowed(model, down, max_length, hole) } by {
    is_refused(model, down, max_length, hole)
  }
}

// An allowed hole that isn't needed would end in a shorter one that's allowed too.
proof fn is_refused(model: Model, down: Side, max_length: Int?, hole: Hole) {
  require every other: Hole { not is_needed(model, down, max_length, other) }
  claim not is_allowed(model, down, max_length, hole)
  decreases hole.length

  prove every later: Point {
    every holder: Point {
      if is_allowed(model, down, max_length, hole)
          and holds(model, hole, holder)
          and hole.passes_through(later)
          and later != hole.first {
        not is_fed(model, down, later)
      }
    }
  } by {
    spec rest = Hole {
      first: later,
      toward: hole.toward,
      length: hole.length - holes.steps_to(hole.first, hole.toward, later),
    }

    rest_is_safe(model, hole, rest, holder)
    is_refused(model, down, max_length, rest)
  }
}

spec fn is_end_of(rest: Hole, hole: Hole) -> Bool {
  rest.toward == hole.toward
    and rest.widening.is_empty()
    and hole.widening.is_empty()
    and 1 <= rest.length < hole.length
    and holes.steps_to(hole.first, hole.toward, rest.first) == hole.length - rest.length
}

// If a hole is safe, so is leaving its first few cubes in place, as long as something holds them.
proof fn rest_is_safe(model: Model, hole: Hole, rest: Hole, holder: Point) {
  require holes.is_hidden(model, hole), is_end_of(rest, hole), holds(model, hole, holder)
  require holes.is_whole_with(model, [hole])
  claim holes.is_whole_with(model, [rest])

  spec fewer = holes.cubes_left(model, [hole])
  spec more = holes.cubes_left(model, [rest])
  prove every cube: Point {
    if more.has(cube) and not fewer.has(cube) { joints.are_joined(more, cube, holder) }
  } by {
    stays_held(model, hole, rest, holder, cube)
  }

  joints.whole_with_more(model.cubes.points(), fewer, more, holder)
}

proof fn stays_held(model: Model, hole: Hole, rest: Hole, holder: Point, cube: Point) {
  spec left = holes.cubes_left(model, [rest])

  require holes.is_hidden(model, hole), is_end_of(rest, hole), holds(model, hole, holder)
  require hole.passes_through(cube), not rest.passes_through(cube)

  claim joints.are_joined(left, cube, holder)

  decreases holes.steps_to(hole.first, hole.toward, cube)

  if cube == hole.first {
    joints.joins_itself(left, holder)
    joints.joins_by_way_of(left, cube, holder, holder)
  } else {
    spec before = cube.step(hole.toward, -1)
    stays_held(model, hole, rest, holder, before)
    joints.joins_by_way_of(left, cube, before, holder)
  }
}
