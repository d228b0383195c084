part of planner

proof fn whole_at_first(model: Model) {
  claim holes.keep_it_whole(model, [])

  spec cubes = model.cubes.points()
  joints.whole_if_equal(cubes, cubes, cubes, holes.cubes_left(model, []))
}

proof fn same_cut(model: Model, hole: Hole, cut: [Point]) {
  spec cubes = model.cubes.points()
  spec left = holes.cubes_left(model, [hole])

  require every point: Point { cut.has(point) == hole.passes_through(point) }

  claim joints.stays_whole(cubes, left) == joints.stays_whole(cubes, joints.without(cubes, cut))

  if joints.stays_whole(cubes, left) {
    joints.whole_if_equal(cubes, left, cubes, joints.without(cubes, cut))
  } else if joints.stays_whole(cubes, joints.without(cubes, cut)) {
    joints.whole_if_equal(cubes, joints.without(cubes, cut), cubes, left)
  }
}

proof fn whole_after_one_more(original: Model, chosen: [Hole], drilled: Model, hole: Hole) {
  require holes.keep_it_whole(original, chosen), holes.is_drilled(drilled, original, chosen)
  require holes.is_whole_with(drilled, [hole])
  claim holes.keep_it_whole(original, chosen + [hole])

  spec before = holes.cubes_left(original, chosen[..chosen.size])
  spec after = holes.cubes_left(original, chosen + [hole])
  joints.whole_if_equal(drilled.cubes.points(), holes.cubes_left(drilled, [hole]), before, after)
  prove holes.is_whole_with(original, chosen[..chosen.size])
  joints.whole_after_both(original.cubes.points(), before, after)
}

proof fn one_more_is_allowed(
  original: Model,
  down: Side,
  max_length: Int?,
  chosen: [Hole],
  drilled: Model,
  hole: Hole,
) {
  require are_allowed(original, down, max_length, chosen),
    holes.is_drilled(drilled, original, chosen)
  require is_allowed(drilled, down, max_length, hole)
  claim are_allowed(original, down, max_length, chosen + [hole])

  prove every other: Model {
    if holes.is_drilled(other, original, chosen) { is_allowed(other, down, max_length, hole) }
  } by {
    model.same_cells(other, drilled)
  }
}

// Each cell of a new hole drains by way of the next one, and the last by way of the outlet.
proof fn hole_runs_dry(
  before: Model,
  after: Model,
  down: Side,
  max_length: Int?,
  hole: Hole,
  cubes: [Point],
  from: Int,
) {
  require is_drain(before, down, max_length, hole), drainage.is_without(after, before, cubes)
  require cubes.size == hole.length, 0 <= from <= cubes.size
  require every index, cube in cubes { holes.steps_to(hole.first, hole.toward, cube) == index }
  claim every index in from..cubes.size { drainage.can_drain(after, down, cubes[index]) }
  decreases cubes.size - from

  if from < cubes.size {
    hole_runs_dry(before, after, down, max_length, hole, cubes, from + 1)
    drainage.still_drains(before, after, cubes, down)
    prove every next: Point {
      if drainage.can_move(cubes[from], next, down) and drainage.can_drain(after, down, next) {
        drainage.can_drain(after, down, cubes[from])
      }
    } by {
      drainage.drains_by_way_of(after, down, cubes[from], next)
    }
  }
}

// `drill` makes its own copy of the drilled model, which has to be the same as the planner's.
proof fn none_left_in_any_copy(
  original: Model,
  down: Side,
  max_length: Int?,
  chosen: [Hole],
  drilled: Model,
) {
  require holes.is_drilled(drilled, original, chosen), has_no_hole_left(drilled, down, max_length)
  claim every other: Model {
    if holes.is_drilled(other, original, chosen) { has_no_hole_left(other, down, max_length) }
  } by {
    model.same_cells(other, drilled)
  }
}
