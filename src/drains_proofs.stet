part of drains

// Why a round that adds no hole shows that none is left.

// Every candidate is still waiting, and there may be more.
spec fn DrainFinder.only_offered(self, earlier: DrainFinder) -> Bool {
  every candidate in earlier.candidates.items() { @candidates.items().has(candidate) }
}

// The hole is allowed, and couldn't start at a later cube instead.
pub spec fn is_needed(draft: Draft, hole: Hole) -> Bool {
  is_allowed(draft.model, draft.down, draft.options.max_length, hole) and every later: Point {
    if is_held(draft.model, hole) and hole.passes_through(later) and later != hole.first {
      not is_fed(draft.model, draft.down, later)
    }
  }
}

// The hole's first cube is joined to one that isn't next in its row.
spec fn is_held(model: Model, hole: Hole) -> Bool {
  any holder: Point { holds(model, hole, holder) }
}

spec fn holds(model: Model, hole: Hole, holder: Point) -> Bool {
  model.cubes.has(holder)
    and share_a_face(hole.first, holder)
    and holes.steps_to(hole.first, hole.toward, holder) != 1
}

pub spec fn DrainFinder.will_try(self, hole: Hole, down: Side) -> Bool {
  any candidate in @candidates.items() { grows_into(candidate.hole(), hole, down) }
}

spec fn DrainFinder.will_try_all_from(self, start: Hole, draft: Draft) -> Bool {
  every needed: Hole {
    if is_needed(draft, needed) and grows_into(start, needed, draft.down) {
      @will_try(needed, draft.down)
    }
  }
}

pub spec fn DrainFinder.has_none_to_try(self) -> Bool { @candidates.is_empty() }

// Each needed hole that was going to be tried still is.
pub spec fn DrainFinder.has_lost_no_hole(self, earlier: DrainFinder, draft: Draft) -> Bool {
  every needed: Hole {
    if is_needed(draft, needed) and earlier.will_try(needed, draft.down) {
      @will_try(needed, draft.down)
    }
  }
}

// A single cube doesn't grow, and it's the same cut whichever way it points.
spec fn grows_into(start: Hole, hole: Hole, down: Side) -> Bool {
  start.first == hole.first
    and if hole.length == 1 {
      start.length == 1 and start.toward != down.opposite()
    } else {
      start.toward == hole.toward and 2 <= start.length <= hole.length
    }
}

proof fn same_cubes_are_refused(draft: Draft, hole: Hole) {
  require hole.widening.is_empty(),
    not is_allowed(draft.model, draft.down, draft.options.max_length, hole)
  claim every other: Hole {
    if other.length == hole.length and grows_into(hole, other, draft.down) {
      not is_allowed(draft.model, draft.down, draft.options.max_length, other)
    }
  } by {
    spec cubes = draft.model.cubes.points()
    if other.widening.is_empty() and holes.is_whole_with(draft.model, [other]) {
      joints.whole_if_equal(
        cubes,
        holes.cubes_left(draft.model, [other]),
        cubes,
        holes.cubes_left(draft.model, [hole]),
      )
    }
  }
}

proof fn nothing_longer_is_needed(draft: Draft, hole: Hole) {
  require hole.length > 1, is_held(draft.model, hole)
  require every last: Point {
    if hole.ends_at(last) { is_fed(draft.model, draft.down, last) }
  }

  claim every longer: Hole {
    if grows_into(hole, longer, draft.down) { not is_needed(draft, longer) }
  } by {
    if grows_into(hole, longer, draft.down)
        and is_drain(draft.model, draft.down, draft.options.max_length, longer) {
      stays_in_the_box(draft.model, longer, hole.length - 1)
      prove hole.ends_at(hole.last()) and longer.passes_through(hole.last())
    }
  }
}

// A hidden hole is inside the model's box, so stepping along it can't overflow.
proof fn stays_in_the_box(model: Model, hole: Hole, steps: Int) {
  require holes.is_hidden(model, hole), 0 <= steps < hole.length
  claim model.bounds().has(hole.first) and steps < 1 << 57

  if steps >= 1 << 57 {
    prove hole.passes_through(hole.first.step(hole.toward, 1 << 57))
  }
}

pub proof fn none_left_if_none_needed(draft: Draft) {
  require every hole: Hole { not is_needed(draft, hole) }
  claim every hole: Hole {
    not is_allowed(draft.model, draft.down, draft.options.max_length, hole)
  } by {
    is_refused(draft, hole)
  }
}

// An allowed hole that isn't needed would end in a shorter one that's allowed too.
proof fn is_refused(draft: Draft, hole: Hole) {
  require every other: Hole { not is_needed(draft, other) }
  claim not is_allowed(draft.model, draft.down, draft.options.max_length, hole)
  decreases hole.length

  prove every later: Point {
    every holder: Point {
      if is_allowed(draft.model, draft.down, draft.options.max_length, hole)
          and holds(draft.model, hole, holder)
          and hole.passes_through(later)
          and later != hole.first {
        not is_fed(draft.model, draft.down, later)
      }
    }
  } by {
    spec rest = Hole {
      first: later,
      toward: hole.toward,
      length: hole.length - holes.steps_to(hole.first, hole.toward, later),
    }

    prove every cube: Point {
      rest.ends_at(cube) == hole.ends_at(cube) and if rest.removes(cube) { hole.removes(cube) }
    }

    rest_is_safe(draft.model, hole, rest, holder)
    is_refused(draft, rest)
  }
}

spec fn is_end_of(rest: Hole, hole: Hole) -> Bool {
  rest.toward == hole.toward
    and rest.widening.is_empty()
    and hole.widening.is_empty()
    and 1 <= rest.length < hole.length
    and holes.steps_to(hole.first, hole.toward, rest.first) == hole.length - rest.length
}

// If a hole is safe, so is leaving its first few cubes in place, as long as something holds them.
proof fn rest_is_safe(model: Model, hole: Hole, rest: Hole, holder: Point) {
  require holes.is_hidden(model, hole), is_end_of(rest, hole), holds(model, hole, holder)
  require holes.is_whole_with(model, [hole])
  claim holes.is_whole_with(model, [rest])

  spec fewer = holes.cubes_left(model, [hole])
  spec more = holes.cubes_left(model, [rest])
  prove every cube: Point {
    if more.has(cube) and not fewer.has(cube) { joints.are_joined(more, cube, holder) }
  } by {
    stays_held(model, hole, rest, holder, cube)
  }

  joints.whole_with_more(model.cubes.points(), fewer, more, holder)
}

proof fn stays_held(model: Model, hole: Hole, rest: Hole, holder: Point, cube: Point) {
  spec left = holes.cubes_left(model, [rest])

  require holes.is_hidden(model, hole), is_end_of(rest, hole), holds(model, hole, holder)
  require hole.passes_through(cube), not rest.passes_through(cube)

  claim joints.are_joined(left, cube, holder)

  decreases holes.steps_to(hole.first, hole.toward, cube)

  if cube == hole.first {
    joints.joins_itself(left, holder)
    joints.joins_by_way_of(left, cube, holder, holder)
  } else {
    spec before = cube.step(hole.toward, -1)
    stays_held(model, hole, rest, holder, before)
    joints.joins_by_way_of(left, cube, before, holder)
  }
}
