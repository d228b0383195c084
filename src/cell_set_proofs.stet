part of cell_set

proof fn trail_is_joined(cells: SpecSet<Point>, starts: [Point], trail: [Point], count: Int) {
  require 0 <= count <= trail.size, is_trail(trail, starts, Side.all)
  require every point in trail { cells.has(point) }
  claim every i in 0..count {
    any start in starts { are_joined(cells, trail[i], start) }
  }

  decreases count

  if count > 0 {
    spec last = trail[count - 1]
    trail_is_joined(cells, starts, trail, count - 1)
    prove every j in 0..count - 1 {
      every start in starts {
        if share_a_face(last, trail[j]) and are_joined(cells, trail[j], start) {
          are_joined(cells, last, start)
        }
      }
    } by {
      joints.joins_by_way_of(cells, last, trail[j], start)
    }
  }
}

proof fn trail_is_one_group(cells: SpecSet<Point>, start: Point, trail: [Point]) {
  require is_trail(trail, [start], Side.all), every point in trail { cells.has(point) }
  claim every a in trail {
    every b in trail { are_joined(cells, a, b) }
  } by {
    trail_is_joined(cells, [start], trail, trail.size)
    joints.joins_both_ways(cells, cells, b, start)
    joints.join_the_same(cells, cells, a, start, b)
  }
}

// A flood in all six directions removes exactly the cells that are joined to one of its starts.
pub proof fn flood_finds_the_joined(
  cells: SpecSet<Point>,
  whole: CellSet,
  kept: CellSet,
  removed: [Point],
  starts: [Point],
) {
  require every point: Point { cells.has(point) == whole.has(point) }
  require is_split(whole, kept, removed), is_trail(removed, starts, Side.all)
  require every start in starts { not kept.has(start) }
  require every point in removed { is_cut_off(kept, point, Side.all) }
  claim every point in removed {
    any start in starts { are_joined(cells, point, start) }
  }

  claim every point: Point {
    every start in starts {
      if are_joined(cells, point, start) { removed.has(point) }
    }
  } by {
    spec part = cells.filter(cell => removed.has(cell))
    prove every a: Point {
      every b: Point {
        if part.has(a) and cells.has(b) and share_a_face(a, b) { part.has(b) }
      }
    }

    joints.loose_part_is_apart(cells, part, point, start)
  }

  trail_is_joined(cells, starts, removed, removed.size)
}
