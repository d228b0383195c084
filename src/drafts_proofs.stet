part of drafts

proof fn whole_at_first(model: Model) {
  claim holes.keep_it_whole(model, [])

  spec cubes = model.cubes.points()
  joints.whole_if_equal(cubes, cubes, cubes, holes.cubes_left(model, []))
}

proof fn same_cut(model: Model, hole: Hole, cut: [Point]) {
  spec cubes = model.cubes.points()
  spec left = holes.cubes_left(model, [hole])

  require every point: Point { cut.has(point) == hole.removes(point) }

  claim joints.stays_whole(cubes, left) == joints.stays_whole(cubes, joints.without(cubes, cut))

  if joints.stays_whole(cubes, left) {
    joints.whole_if_equal(cubes, left, cubes, joints.without(cubes, cut))
  } else if joints.stays_whole(cubes, joints.without(cubes, cut)) {
    joints.whole_if_equal(cubes, joints.without(cubes, cut), cubes, left)
  }
}

proof fn whole_after_one_more(original: Model, chosen: [Hole], drilled: Model, hole: Hole) {
  require holes.keep_it_whole(original, chosen), holes.is_drilled(drilled, original, chosen)
  require holes.is_whole_with(drilled, [hole])
  claim holes.keep_it_whole(original, chosen + [hole])

  spec before = holes.cubes_left(original, chosen[..chosen.size])
  spec after = holes.cubes_left(original, chosen + [hole])
  joints.whole_if_equal(drilled.cubes.points(), holes.cubes_left(drilled, [hole]), before, after)
  prove holes.is_whole_with(original, chosen[..chosen.size])
  joints.whole_after_both(original.cubes.points(), before, after)
}

proof fn one_more_is_allowed(
  original: Model,
  down: Side,
  max_length: Int?,
  chosen: [Hole],
  drilled: Model,
  hole: Hole,
) {
  require are_allowed(original, down, max_length, chosen),
    holes.is_drilled(drilled, original, chosen)
  require may_come_next(drilled, down, max_length, hole.narrow())
  claim are_allowed(original, down, max_length, chosen + [hole])

  prove every other: Model {
    if holes.is_drilled(other, original, chosen) {
      may_come_next(other, down, max_length, hole.narrow())
    }
  } by {
    model.same_cells(other, drilled)
  }
}

proof fn one_more_has_its_width(
  original: Model,
  down: Side,
  is_wide: Bool,
  chosen: [Hole],
  drilled: Model,
  hole: Hole,
) {
  require have_their_widths(original, down, is_wide, chosen),
    holes.is_drilled(drilled, original, chosen)
  require has_its_width(drilled, down, is_wide, hole)
  claim have_their_widths(original, down, is_wide, chosen + [hole])

  prove every other: Model {
    if holes.is_drilled(other, original, chosen) { has_its_width(other, down, is_wide, hole) }
  } by {
    model.same_cells(other, drilled)
  }
}

proof fn widened_in_any_copy(before: Model, drilled: Model, down: Side, hole: Hole) {
  require holes.is_drilled(drilled, before, [hole])
  require every cube in hole.widening { widening.is_alongside(hole, down, cube) }
  require every cube: Point {
    if widening.is_alongside(hole, down, cube) { widening.has_to_stay(drilled, cube) }
  }

  claim widening.is_widened(before, down, hole)

  prove every other: Model {
    if holes.is_drilled(other, before, [hole]) { identical(other, drilled) }
  } by {
    model.same_cells(other, drilled)
  }
}

// Each cell of a new hole drains by way of the next one, and the last by way of the outlet.
proof fn hole_runs_dry(
  before: Model,
  after: Model,
  down: Side,
  hole: Hole,
  cubes: [Point],
  from: Int,
) {
  require flows_onward(before, down, hole), drainage.is_without(after, before, cubes)
  require cubes.size == hole.length, 0 <= from <= cubes.size
  require every index, cube in cubes { holes.steps_to(hole.first, hole.toward, cube) == index }
  claim every index in from..cubes.size { drainage.can_drain(after, down, cubes[index]) }
  decreases cubes.size - from

  if from < cubes.size {
    hole_runs_dry(before, after, down, hole, cubes, from + 1)
    drainage.still_drains(before, after, cubes, down)
    if from + 1 < cubes.size { prove drainage.can_move(cubes[from], cubes[from + 1], down) }

    prove every next: Point {
      if drainage.can_move(cubes[from], next, down) and drainage.can_drain(after, down, next) {
        drainage.can_drain(after, down, cubes[from])
      }
    } by {
      drainage.drains_by_way_of(after, down, cubes[from], next)
    }
  }
}

// A vent may drain the other way, back through its first cube.
proof fn vent_runs_back(
  before: Model,
  after: Model,
  down: Side,
  vent: Hole,
  cubes: [Point],
  count: Int,
) {
  require flows_back(before, down, vent), drainage.is_without(after, before, cubes)
  require 0 <= count <= cubes.size
  require every index, cube in cubes { holes.steps_to(vent.first, vent.toward, cube) == index }
  claim every index in 0..count { drainage.can_drain(after, down, cubes[index]) }
  decreases count

  if count > 0 {
    spec cube = cubes[count - 1]
    vent_runs_back(before, after, down, vent, cubes, count - 1)
    drainage.still_drains(before, after, cubes, down)
    if count > 1 { prove drainage.can_move(cube, cubes[count - 2], down) }

    prove every next: Point {
      if drainage.can_move(cube, next, down) and drainage.can_drain(after, down, next) {
        drainage.can_drain(after, down, cube)
      }
    } by {
      drainage.drains_by_way_of(after, down, cube, next)
    }
  }
}
