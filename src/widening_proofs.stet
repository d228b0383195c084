part of widening

proof fn one_more_is_lost(first: Model, before: Model, after: Model, cut: [Point], cube: Point) {
  require has_lost(before, first, cut), not has_to_stay(before, cube)
  require drainage.is_without(after, before, [cube]), after.visible == before.visible
  claim has_lost(after, first, cut + [cube])

  spec cubes = before.cubes.points()
  joints.whole_if_equal(cubes, without(cubes, [cube]), cubes, after.cubes.points())
  joints.whole_after_both(first.cubes.points(), cubes, after.cubes.points())
}

// Cutting a hole's row, and then widening it, comes to the same as cutting all of it at once.
pub proof fn is_one_cut(before: Model, narrow: Model, after: Model, hole: Hole) {
  require holes.is_hidden(before, hole.narrow()), holes.is_whole_with(before, [hole.narrow()])
  require holes.is_drilled(narrow, before, [hole.narrow()]), has_lost(after, narrow, hole.widening)
  claim holes.is_hidden(before, hole), hole.cuts_each_cube_once()
  claim holes.is_drilled(after, before, [hole]), holes.is_whole_with(before, [hole])

  spec cubes = before.cubes.points()
  joints.whole_if_equal(
    cubes,
    holes.cubes_left(before, [hole.narrow()]),
    cubes,
    narrow.cubes.points(),
  )
  joints.whole_after_both(cubes, narrow.cubes.points(), after.cubes.points())
  joints.whole_if_equal(cubes, after.cubes.points(), cubes, holes.cubes_left(before, [hole]))
}

// A cube beside the row is never lower than the one that it touches, so it drains into that.
pub proof fn runs_dry(narrow: Model, after: Model, down: Side, hole: Hole) {
  require drainage.is_without(after, narrow, hole.widening)
  require every cube in hole.widening { is_alongside(hole, down, cube) }
  require every cube: Point {
    if hole.passes_through(cube) { drainage.can_drain(narrow, down, cube) }
  }

  claim every cube: Point {
    if hole.removes(cube) { drainage.can_drain(after, down, cube) }
  }

  drainage.still_drains(narrow, after, hole.widening, down)
  prove every cell in hole.widening {
    every cube: Point {
      if hole.passes_through(cube) and flanks(cube, hole.toward, down, cell) {
        drainage.can_drain(after, down, cell)
      }
    }
  } by {
    drainage.drains_by_way_of(after, down, cell, cube)
  }
}
