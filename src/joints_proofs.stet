part of joints

pub proof fn joins_itself(cubes: SpecSet<Point>, cube: Point) {
  require cubes.has(cube)
  claim are_joined(cubes, cube, cube)
}

proof fn path_joins(cubes: SpecSet<Point>, a: Point, b: Point, steps: Steps) {
  require has_path(cubes, a, b, steps.count)
  claim are_joined(cubes, a, b)
}

pub proof fn joins_by_way_of(cubes: SpecSet<Point>, a: Point, next: Point, b: Point) {
  require cubes.has(a), share_a_face(a, next), are_joined(cubes, next, b)
  claim are_joined(cubes, a, b)

  prove every steps: Steps {
    if has_path(cubes, next, b, steps.count) { are_joined(cubes, a, b) }
  } by {
    prove has_path(cubes, next, b, max(steps.count, 0))
    path_joins(cubes, a, b, Steps { count: max(steps.count, 0) + 1 })
  }
}

// No path leaves a loose part or enters one. The other lemmas use this in place of an induction.
pub proof fn loose_part_is_apart(cubes: SpecSet<Point>, part: SpecSet<Point>, a: Point, b: Point) {
  require is_loose(cubes, part), are_joined(cubes, a, b)
  claim part.has(a) == part.has(b), cubes.has(a), cubes.has(b)

  prove every steps: Steps {
    if has_path(cubes, a, b, steps.count) {
      part.has(a) == part.has(b) and cubes.has(a) and cubes.has(b)
    }
  } by {
    path_stays(cubes, part, a, b, steps.count)
  }
}

proof fn path_stays(cubes: SpecSet<Point>, part: SpecSet<Point>, a: Point, b: Point, steps: Int) {
  require is_loose(cubes, part), has_path(cubes, a, b, steps)
  claim part.has(a) == part.has(b), cubes.has(a), cubes.has(b)
  decreases steps

  if a != b {
    prove every next: Point {
      if share_a_face(a, next) and has_path(cubes, next, b, steps - 1) {
        part.has(a) == part.has(b) and cubes.has(b)
      }
    } by {
      path_stays(cubes, part, next, b, steps - 1)
    }
  }
}

// Two cubes that are joined are joined to the same cubes, in any set that has all of theirs.
pub proof fn join_the_same(
  few: SpecSet<Point>,
  many: SpecSet<Point>,
  a: Point,
  b: Point,
  c: Point,
) {
  require many.has_all(few), are_joined(few, a, b)
  claim are_joined(many, a, c) == are_joined(many, b, c), few.has(a), few.has(b)

  spec part = few.filter(cube => are_joined(many, cube, c))
  prove every x: Point {
    every y: Point {
      if part.has(x) and few.has(y) and share_a_face(x, y) { part.has(y) }
    }
  } by {
    joins_by_way_of(many, y, x, c)
  }

  loose_part_is_apart(few, part, a, b)
}

pub proof fn joins_both_ways(few: SpecSet<Point>, many: SpecSet<Point>, a: Point, b: Point) {
  require many.has_all(few), are_joined(few, a, b)
  claim are_joined(many, a, b), are_joined(many, b, a), few.has(a), few.has(b)

  join_the_same(few, many, a, b, b)
}

// A cut's own cubes, and those beside it, are in one piece before it's made.
proof fn row_is_joined(cubes: SpecSet<Point>, cut: [Point], count: Int) {
  require is_row(cubes, cut), 1 <= count <= cut.size
  claim every i in 0..count { are_joined(cubes, cut[i], cut[0]) }
  decreases count

  if count > 1 {
    row_is_joined(cubes, cut, count - 1)
    joins_by_way_of(cubes, cut[count - 1], cut[count - 2], cut[0])
  }
}

proof fn joins_the_cut(cubes: SpecSet<Point>, cut: [Point], a: Point, b: Point) {
  require is_row(cubes, cut), cut.has(a) or is_beside(cubes, cut, a), is_beside(cubes, cut, b)
  claim are_joined(cubes, a, b)

  row_is_joined(cubes, cut, cut.size)
  prove every point: Point {
    every cube in cut {
      if cubes.has(point) and share_a_face(cube, point) { are_joined(cubes, point, cut[0]) }
    }
  } by {
    joins_by_way_of(cubes, point, cube, cut[0])
  }

  joins_both_ways(cubes, cubes, b, cut[0])
  join_the_same(cubes, cubes, a, cut[0], b)
}

// If the cubes beside a cut stay joined to one of them, any path through the cut can go round it.
pub proof fn safe_cut(cubes: SpecSet<Point>, cut: [Point], anchor: Point) {
  spec after = without(cubes, cut)

  require is_row(cubes, cut), is_beside(cubes, cut, anchor)
  require every point: Point {
    if is_beside(cubes, cut, point) { are_joined(after, point, anchor) }
  }

  claim stays_whole(cubes, after)

  prove every a: Point {
    every b: Point {
      if after.has(a) and after.has(b) and are_joined(cubes, a, b) { are_joined(after, a, b) }
    }
  } by {
    spec part =
      cubes.filter(cube => are_joined(after, if cut.has(cube) { anchor } else { cube }, b))
    prove every x: Point {
      every y: Point {
        if part.has(x) and cubes.has(y) and share_a_face(x, y) { part.has(y) }
      }
    } by {
      // A step into the cut, or out of it, goes by way of the anchor instead.
      if cut.has(x) and not cut.has(y) {
        join_the_same(after, after, y, anchor, b)
      } else if cut.has(y) and not cut.has(x) {
        join_the_same(after, after, x, anchor, b)
      } else if not cut.has(x) {
        joins_by_way_of(after, y, x, b)
      }
    }

    loose_part_is_apart(cubes, part, a, b)
  }

  prove every cube: Point {
    if cubes.has(cube) {
      any kept: Point { after.has(kept) and are_joined(cubes, cube, kept) }
    }
  } by {
    if cut.has(cube) { joins_the_cut(cubes, cut, cube, anchor) } else { joins_itself(cubes, cube) }
  }
}

// A cut with nothing beside it is a whole piece.
pub proof fn cut_takes_a_piece(cubes: SpecSet<Point>, cut: [Point]) {
  require is_row(cubes, cut), every point: Point { not is_beside(cubes, cut, point) }
  claim not stays_whole(cubes, without(cubes, cut))

  spec part = cubes.filter(cube => cut.has(cube))

  prove every kept: Point {
    if are_joined(cubes, cut[0], kept) { cut.has(kept) }
  } by {
    loose_part_is_apart(cubes, part, cut[0], kept)
  }
}

// A cut splits its piece if it leaves a loose part that has only some of the cubes beside it.
pub proof fn cut_splits(
  cubes: SpecSet<Point>,
  cut: [Point],
  part: SpecSet<Point>,
  a: Point,
  b: Point,
) {
  spec after = without(cubes, cut)

  require is_row(cubes, cut), is_beside(cubes, cut, a), is_beside(cubes, cut, b)
  require is_loose(after, part), part.has(a), not part.has(b)

  claim not stays_whole(cubes, after)

  joins_the_cut(cubes, cut, a, b)
  if are_joined(after, a, b) { loose_part_is_apart(after, part, a, b) }
}

pub proof fn whole_after_both(
  first: SpecSet<Point>,
  second: SpecSet<Point>,
  third: SpecSet<Point>,
) {
  require first.has_all(second), second.has_all(third)
  require stays_whole(first, second), stays_whole(second, third)
  claim stays_whole(first, third)

  prove every cube: Point {
    every middle: Point {
      every kept: Point {
        if are_joined(first, cube, middle) and are_joined(second, middle, kept) {
          are_joined(first, cube, kept)
        }
      }
    }
  } by {
    joins_both_ways(second, first, middle, kept)
    join_the_same(first, first, cube, middle, kept)
  }
}

// A model that's whole stays so if some cubes are put back, and are joined to one that's there.
pub proof fn whole_with_more(
  before: SpecSet<Point>,
  fewer: SpecSet<Point>,
  more: SpecSet<Point>,
  holder: Point,
) {
  require before.has_all(more), more.has_all(fewer), stays_whole(before, fewer), fewer.has(holder)
  require every cube: Point {
    if more.has(cube) and not fewer.has(cube) { are_joined(more, cube, holder) }
  }

  claim stays_whole(before, more)

  prove every a: Point {
    every b: Point {
      if more.has(a) and more.has(b) and are_joined(before, a, b) { are_joined(more, a, b) }
    }
  } by {
    spec near_a = if fewer.has(a) { a } else { holder }
    spec near_b = if fewer.has(b) { b } else { holder }
    same_pieces(more, before, a, near_a, b, near_b)
    joins_both_ways(fewer, more, near_a, near_b)
    same_pieces(more, more, a, near_a, b, near_b)
  }
}

proof fn same_pieces(
  few: SpecSet<Point>,
  many: SpecSet<Point>,
  a: Point,
  near_a: Point,
  b: Point,
  near_b: Point,
) {
  require many.has_all(few), are_joined(few, a, near_a), are_joined(few, b, near_b)
  claim are_joined(many, a, b) == are_joined(many, near_a, near_b)

  // Each end is swapped for the cube near it in turn.
  join_the_same(few, many, a, near_a, b)
  join_the_same(few, many, b, near_b, near_a)
  if are_joined(many, near_a, b) { joins_both_ways(many, many, near_a, b) }
  if are_joined(many, near_b, near_a) { joins_both_ways(many, many, near_b, near_a) }
  if are_joined(many, near_a, near_b) { joins_both_ways(many, many, near_a, near_b) }
  if are_joined(many, b, near_a) { joins_both_ways(many, many, b, near_a) }
}

// It makes no difference how the two sets were built.
pub proof fn whole_if_equal(
  before: SpecSet<Point>,
  after: SpecSet<Point>,
  same_before: SpecSet<Point>,
  same_after: SpecSet<Point>,
) {
  require before == same_before, after == same_after, stays_whole(before, after)
  claim stays_whole(same_before, same_after)

  // A path in either set is a path in the other.
  prove every a: Point {
    every b: Point {
      are_joined(before, a, b) == are_joined(same_before, a, b)
        and are_joined(after, a, b) == are_joined(same_after, a, b)
    }
  } by {
    if are_joined(before, a, b) { joins_both_ways(before, same_before, a, b) }
    if are_joined(same_before, a, b) { joins_both_ways(same_before, before, a, b) }
    if are_joined(after, a, b) { joins_both_ways(after, same_after, a, b) }
    if are_joined(same_after, a, b) { joins_both_ways(same_after, after, a, b) }
  }
}
