part of pieces

// Each search starts at a cube that's joined to the start of the first search in its part.
spec fn merges_only_joined(merged: UnionFind, left: SpecSet<Point>, starts: [Point]) -> Bool {
  every id in 0..starts.size {
    first = merged.smallest_in_set(id)
    0 <= first <= id
      and merged.smallest_in_set(first) == first
      and are_joined(left, starts[id], starts[first])
  }
}

spec fn count_parts(merged: UnionFind, searches: Int) -> Int {
  range_list(0, searches).count(id => merged.smallest_in_set(id) == id)
}

// Two searches that reach the same cube are in the same piece.
proof fn merge_is_right(
  left: SpecSet<Point>,
  starts: [Point],
  before: UnionFind,
  after: UnionFind,
  a: Int,
  b: Int,
  meeting: Point,
) {
  spec part_a = before.smallest_in_set(a)
  spec part_b = before.smallest_in_set(b)

  require 0 <= a < starts.size, 0 <= b < starts.size, merges_only_joined(before, left, starts)
  require are_joined(left, meeting, starts[a]), are_joined(left, meeting, starts[b])
  require every id in 0..starts.size {
    first = before.smallest_in_set(id)
    after.smallest_in_set(id)
      == if first == part_a or first == part_b { min(part_a, part_b) } else { first }
  }

  claim merges_only_joined(after, left, starts)
  claim count_parts(after, starts.size) == count_parts(before, starts.size) - Int(part_a != part_b)

  spec kept = starts[min(part_a, part_b)]
  joints.join_the_same(left, left, meeting, starts[a], kept)
  joints.join_the_same(left, left, meeting, starts[b], kept)
  prove every id in 0..starts.size {
    are_joined(left, starts[id], kept) == are_joined(left, starts[before.smallest_in_set(id)], kept)
  }

  count_differs_at(
    range_list(0, starts.size),
    max(part_a, part_b),
    id => before.smallest_in_set(id) == id,
    id => after.smallest_in_set(id) == id,
  )
}

// Once all the searches have met, every cube beside the cut is joined to the first. If there
// were none, the cut is a whole piece.
proof fn one_part_is_safe(cubes: SpecSet<Point>, cut: [Point], explored: Explored) {
  require is_row(cubes, cut), identical(explored.left, without(cubes, cut))
  require every point: Point { explored.starts.has(point) == is_beside(cubes, cut, point) }
  require explored.parts <= 1
  claim (explored.parts == 1) == stays_whole(cubes, without(cubes, cut))

  if explored.parts == 1 {
    count_differs_at(
      range_list(0, explored.starts.size),
      0,
      id => explored.merged.smallest_in_set(id) == id,
      id => explored.merged.smallest_in_set(id) == id and id != 0,
    )
    prove every id in 0..explored.starts.size { explored.merged.smallest_in_set(id) == 0 }
    joints.safe_cut(cubes, cut, explored.starts[0])
  } else {
    count_range(
      range_list(0, explored.starts.size),
      id => explored.merged.smallest_in_set(id) == id,
    )
    if explored.starts.size > 0 { prove range_list(0, explored.starts.size)[0] == 0 }
    prove explored.starts.size == 0
    joints.cut_takes_a_piece(cubes, cut)
  }
}

// If some part has no search that's still spreading, all its cubes are settled, so it's loose.
proof fn finished_part_is_loose(
  cubes: SpecSet<Point>,
  cut: [Point],
  explored: Explored,
  searches: [Search],
  spreading: Set<Size>,
) {
  require is_row(cubes, cut), identical(explored.left, without(cubes, cut))
  require every point: Point { explored.starts.has(point) == is_beside(cubes, cut, point) }
  require every search in searches { search.owns_frontier(explored) }
  require explored.is_settled_but_for(searches)
  require every search in searches { spreading.has(explored.merged.smallest_in_set(search.id)) }
  require spreading.size < explored.parts, explored.parts > 1
  claim not stays_whole(cubes, without(cubes, cut))

  spec firsts =
    range_list(0, explored.starts.size).filter(id => explored.merged.smallest_in_set(id) == id)
  prove firsts.size == explored.parts and firsts.all_distinct(id => id)
  prove every id in firsts {
    0 <= id < explored.starts.size and explored.merged.smallest_in_set(id) == id
  }

  if firsts.first_where(id => not spreading.has(id)) is some(finished) {
    spec other = if firsts[0] == finished { firsts[1] } else { firsts[0] }
    spec part = explored.left.filter(cube => explored.is_in_part(cube, finished))
    prove every cube: Point {
      if part.has(cube) { explored.is_settled(cube) }
    }

    joints.cut_splits(cubes, cut, part, explored.starts[finished], explored.starts[other])
  } else {
    pigeonhole(firsts, id => id, spreading.keys().map(id => Int(id)))
  }
}
