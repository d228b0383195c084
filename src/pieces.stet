// A piece is a group of cubes that are joined by their faces. Cubes that only meet at an edge or a
// corner don't hold each other.
import graph { UnionFind }
import ./cell_set { CellSet }
import ./geometry { Point, Side }
import ./joints

pub fn count(cubes: CellSet) -> Int {
  var total = 0
  cubes.each_group(_ => { total += 1 })
  total
}

// Returns whether each piece of `before` has exactly one piece of `after` in it. `after` is what
// remains of the cubes.
pub fn are_whole(before: CellSet, after: CellSet) -> Bool {
  var unreached = copy after, lost_a_piece = false
  before.each_group(piece => {
    if piece.first_where(cube => after.has(cube)) is some(cube) {
      _ = unreached.remove_reachable([cube], Side.all)
    } else {
      lost_a_piece = true
    }
  })

  not lost_a_piece and unreached.count() == 0
}

// Returns whether the piece that holds the cut, which is a row of cubes, would still be one piece
// without it.
//
// A search spreads from each cube beside the cut. They take turns, a cube at a time, and searches
// that meet are merged. That usually settles it within a few cubes, and a loose part is found in
// time that depends on its own size and not the model's.
pub fn survives_cut(cubes: CellSet, cut: [Point]) -> Bool {
  removed = Set.of(cut)
  var search_at = Map<Point, Size>(), searches = List<Search>()
  for point in cut.flat_map(cube => Side.all.map(side => cube.step(side))) {
    if cubes.has(point) and not removed.has(point) {
      search_at[point] = searches.size
      searches.push(Search { id: searches.size, frontier: Deque.of([point]) })
    }
  }

  var merged = UnionFind.new(), parts = searches.size
  while parts > 1 {
    for edit search in searches {
      point = search.frontier.pop_front() else panic("finished searches are dropped")
      for side in Side.all {
        next = point.step(side)
        if not cubes.has(next) or removed.has(next) { continue }
        if search_at.get(next) is some(other) {
          if merged.union(search.id, other) { parts -= 1 }
        } else {
          search_at[next] = search.id
          search.frontier.push_back(next)
        }
      }
    }

    // A part whose searches have all run out of cubes without meeting the others is loose.
    if parts > 1 and searches.any(search => search.frontier.is_empty()) {
      searches.retain(search => not search.frontier.is_empty())
      if Set.of(searches.map(search => merged.find(search.id))).size < parts { return false }
    }
  }

  parts == 1
}

type Search { id: Size, frontier: Deque<Point> }
