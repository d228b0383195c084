// A piece is a group of cubes that are joined by their faces. Cubes that only meet at an edge or a
// corner don't hold each other.
import graph { UnionFind }
import ./cell_set { CellSet }
import ./geometry { Point, Side }

pub fn count(cubes: CellSet) -> Int {
  var total = 0
  cubes.each_group(_ => { total += 1 })
  total
}

// Returns whether each piece of `before` has exactly one piece of `after` in it. `after` is what
// remains of the cubes.
pub fn are_whole(before: CellSet, after: CellSet) -> Bool {
  var unreached = copy after, lost_a_piece = false
  before.each_group(piece => {
    if piece.first_where(cube => after.has(cube)) is some(cube) {
      _ = unreached.remove_reachable([cube], Side.all)
    } else {
      lost_a_piece = true
    }
  })

  not lost_a_piece and unreached.count() == 0
}

// Returns whether the piece that holds the cut, which is a row of cubes, would still be one piece
// without it.
//
// A search spreads from each cube beside the cut, all at the same pace, and searches that meet are
// merged. That usually settles it within a few cubes, however large the model is.
pub fn survives_cut(cubes: CellSet, cut: [Point]) -> Bool {
  removed = Set.of(cut)
  var search_at = Map<Point, Size>(), frontier = List<(Point, Size)>()
  for point in cut.flat_map(cube => Side.all.map(side => cube.step(side))) {
    if cubes.has(point) and not removed.has(point) {
      search_at[point] = frontier.size
      frontier.push((point, frontier.size))
    }
  }

  var merged = UnionFind.new(), searches = frontier.size
  while searches > 1 {
    for (point, search) in replace(edit frontier, []) {
      for side in Side.all {
        next = point.step(side)
        if not cubes.has(next) or removed.has(next) { continue }
        if search_at.get(next) is some(other) {
          if merged.union(search, other) { searches -= 1 }
        } else {
          search_at[next] = search
          frontier.push((next, search))
        }
      }
    }

    // A search that has run out of cubes without meeting the others has found a loose part.
    spreading = Set.of(frontier.map(((_, search)) => merged.find(search)))
    if searches > 1 and spreading.size < searches { return false }
  }

  searches == 1
}
