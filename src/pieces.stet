// A piece is a group of cubes that are joined by their faces. Cubes that only meet at an edge or a
// corner don't hold each other.
import graph { UnionFind }
import ./cell_set { CellSet }
import ./geometry { Point, Side, share_a_face }
import ./joints { are_joined, is_beside, is_row, stays_whole, without }

part pieces_proofs

pub fn count(cubes: CellSet) -> Int { cubes.groups().count() }

// Returns whether each piece of `before` has exactly one piece of `after` in it. `after` is what
// remains of the cubes.
pub fn are_whole(before: CellSet, after: CellSet) -> Bool {
  var unreached = copy after, lost_a_piece = false
  for piece in before.groups() {
    if piece.first_where(cube => after.has(cube)) is some(cube) {
      _ = unreached.remove_reachable([cube], Side.all)
    } else {
      lost_a_piece = true
    }
  }

  not lost_a_piece and unreached.count() == 0
}

// Returns whether the piece that holds the cut, which is a row of cubes, would still be one piece
// without it.
//
// A search spreads from each cube beside the cut. They take turns, a cube at a time, and searches
// that meet are merged. That usually settles it within a few cubes, and a loose part is found in
// time that depends on its own size and not the model's.
pub fn survives_cut(cubes: CellSet, cut: [Point]) -> Bool {
  proved require is_row(cubes.points(), cut)
  claim result == stays_whole(cubes.points(), without(cubes.points(), cut))

  removed = Set.of(cut)
  starts = cubes_beside(cubes, cut, removed)
  spec left = without(cubes.points(), cut)
  var explored = Explored(starts, proof_only(left))
  var searches = List.filled_by(starts.size, id => Search { id, frontier: Deque.of([starts[id]]) })
  while explored.parts > 1 {
    invariant identical(explored.left, left) and explored.starts == starts
    invariant every search in searches { search.owns_frontier(explored) }

    // Only the cubes in a frontier can have neighbors that their part hasn't reached.
    invariant explored.is_settled_but_for(searches)

    for edit search in searches {
      invariant every other in searches { other.owns_frontier(explored) }
      invariant explored.is_settled_but_for(searches)

      search.take_turn(edit explored, cubes, removed)
    }

    // A part whose searches have all run out of cubes without meeting the others is loose.
    if explored.parts > 1 and searches.any(search => search.frontier.is_empty()) {
      searches.retain(search => not search.frontier.is_empty())
      spreading = explored.parts_of(searches)
      if spreading.size < explored.parts {
        proof finished_part_is_loose(cubes.points(), cut, explored, searches, spreading)
        return false
      }
    }
  }

  proof one_part_is_safe(cubes.points(), cut, explored)
  explored.parts == 1
}

// Returns each cube that shares a face with the cut, once.
fn cubes_beside(cubes: CellSet, cut: [Point], removed: Set<Point>) -> List<Point> {
  proved require every point: Point { removed.has(point) == cut.has(point) }
  claim every point: Point { result.has(point) == is_beside(cubes.points(), cut, point) }
  claim result.all_distinct(point => point)

  var found = Set<Point>()
  for index, cube in cut {
    invariant every point: Point {
      found.has(point)
        == (cubes.has(point)
          and not cut.has(point)
          and any done in cut[..index] { share_a_face(done, point) })
    }

    spec before = found
    neighbors = cube.neighbors()
    for at, next in neighbors {
      invariant every point: Point {
        found.has(point)
          == (before.has(point)
            or (cubes.has(point) and not cut.has(point) and neighbors[..at].has(point)))
      }

      if cubes.has(next) and not removed.has(next) { found.add(next) }
    }
  }

  found.keys()
}

// A search's id is the position of its first cube among those beside the cut.
type Search { id: Size, frontier: Deque<Point> }

// Spreads from the next cube of the frontier.
fn Search.take_turn(edit self, edit explored: Explored, cubes: CellSet, removed: Set<Point>) {
  proved require @owns_frontier(explored)
  proved require every point: Point {
    explored.left.has(point) == (cubes.has(point) and not removed.has(point))
  }

  claim @owns_frontier(explored) and explored.extends(old explored)

  // A cube leaves the frontier only when it's settled, and each new one joins it.
  claim every cube, _ in explored.search_at {
    if (old @frontier).items().has(cube) or not (old explored).search_at.has(cube) {
      @frontier.items().has(cube) or explored.is_settled(cube)
    }
  }

  claim every cube: Point {
    if (old explored).is_settled(cube) { explored.is_settled(cube) }
  }

  point = @frontier.pop_front() else panic("finished searches are dropped")
  neighbors = point.neighbors()
  for index, next in neighbors {
    invariant @owns_frontier(explored) and explored.extends(old explored)
    invariant explored.search_at.get(point) == @id
    invariant every done in neighbors[..index] {
      if explored.left.has(done) { explored.is_in_part(done, @id) }
    }

    invariant every cube, _ in explored.search_at {
      if (old @frontier).items().has(cube) or not (old explored).search_at.has(cube) {
        @frontier.items().has(cube) or cube == point
      }
    }

    if not cubes.has(next) or removed.has(next) { continue }
    if explored.reach(@id, proof_only(point), next) { @frontier.push_back(next) }
  }
}

spec fn Search.owns_frontier(self, explored: Explored) -> Bool {
  every point in @frontier.items() { explored.search_at.get(point) == @id }
}

// What the searches have found so far. Searches that have met make up one part.
type Explored {
  left: ProofOnly<SpecSet<Point>>,  // the cubes that the cut leaves
  starts: ProofOnly<List<Point>>,
  search_at: Map<Point, Size>,
  merged: UnionFind,
  parts: Int,
}
  claim every id, start in @starts { @search_at.get(start) == id }
  claim every point, id in @search_at {
    id < @starts.size and @left.has(point) and are_joined(@left, point, @starts[id])
  }
  claim merges_only_joined(@merged, @left, @starts)
  claim @parts == count_parts(@merged, @starts.size)

fn Explored.new(starts: [Point], left: ProofOnly<SpecSet<Point>>) -> Explored {
  proved require starts.all_distinct(point => point), every start in starts { left.has(start) }
  claim identical(result.left, left) and result.starts == starts
  claim every point, _ in result.search_at { starts.has(point) }

  var search_at = Map<Point, Size>()
  for id, start in starts { search_at[start] = id }

  prove every start in starts { are_joined(left, start, start) }

  Explored {
    left,
    starts: proof_only(starts),
    search_at,
    merged: UnionFind.new(),
    parts: starts.size,
  }
}

// Takes a search from one of its cubes to the next, and returns whether it's the first to get
// there.
fn Explored.reach(edit self, id: Size, from: ProofOnly<Point>, next: Point) -> Bool {
  proved require @search_at.get(from) == id, @left.has(next), share_a_face(from, next)
  claim @extends(old self)
  claim @is_in_part(next, id)
  claim result == not (old @search_at).has(next)
  claim every point, owner in @search_at {
    (old @search_at).has(point) or (point == next and owner == id)
  }

  proof joints.joins_by_way_of(@left, next, from, @starts[id])
  other = @search_at.get(next) else {
    @search_at[next] = id
    return true
  }

  spec before = @merged
  if @merged.union(id, other) { @parts -= 1 }
  proof merge_is_right(@left, @starts, before, @merged, id, other, next)
  false
}

// Returns the parts that these searches belong to.
fn Explored.parts_of(edit self, searches: [Search]) -> Set<Size> {
  claim @extends(old self) and @parts == old @parts and identical(@search_at, old @search_at)
  claim every search in searches { result.has(@merged.smallest_in_set(search.id)) }

  Set.of(searches.map(search => @merged.find(search.id)))
}

spec fn Explored.extends(self, earlier: Explored) -> Bool {
  identical(@left, earlier.left)
    and @starts == earlier.starts
    and every point, id in earlier.search_at { @search_at.get(point) == id }
    and every a in 0..@starts.size {
      every b in 0..@starts.size {
        if earlier.have_met(a, b) { @have_met(a, b) }
      }
    }
}

spec fn Explored.have_met(self, a: Int, b: Int) -> Bool {
  @merged.smallest_in_set(a) == @merged.smallest_in_set(b)
}

// This search, or one that it has met, has reached the cube.
spec fn Explored.is_in_part(self, cube: Point, id: Int) -> Bool {
  @search_at.get(cube) is some(owner) and @have_met(owner, id)
}

// The part that has reached this cube has also reached all of its neighbors.
spec fn Explored.is_settled(self, cube: Point) -> Bool {
  @search_at.get(cube) is some(id) and every next: Point {
    if @left.has(next) and share_a_face(cube, next) { @is_in_part(next, id) }
  }
}

spec fn Explored.is_settled_but_for(self, searches: [Search]) -> Bool {
  every cube, _ in @search_at {
    @is_settled(cube) or any search in searches { search.frontier.items().has(cube) }
  }
}
