// What it means for cubes to hold together, for the claims. None of this is run.
import ./geometry { Point, share_a_face }

part joints_proofs

// No piece of `before` is split in `after`, which is what remains of its cubes, and none is gone.
pub spec fn stays_whole(before: SpecSet<Point>, after: SpecSet<Point>) -> Bool {
  opaque

  is_unsplit = every a: Point {
    every b: Point {
      if after.has(a) and after.has(b) and are_joined(before, a, b) { are_joined(after, a, b) }
    }
  }

  is_unsplit and every cube: Point {
    if before.has(cube) {
      any kept: Point { after.has(kept) and are_joined(before, cube, kept) }
    }
  }
}

pub spec data Steps { count: Int }

// Both cubes are in the same piece.
pub spec fn are_joined(cubes: SpecSet<Point>, a: Point, b: Point) -> Bool {
  opaque

  any steps: Steps { has_path(cubes, a, b, steps.count) }
}

// A path of this many steps or fewer leads from cube to cube, through the faces that they share.
pub spec fn has_path(cubes: SpecSet<Point>, from: Point, to: Point, steps: Int) -> Bool {
  decreases steps

  if not cubes.has(from) { return false }
  if from == to { return true }
  steps > 0 and any next: Point {
    share_a_face(from, next) and has_path(cubes, next, to, steps - 1)
  }
}

// No cube of the part shares a face with a cube outside it.
pub spec fn is_loose(cubes: SpecSet<Point>, part: SpecSet<Point>) -> Bool {
  every a: Point {
    every b: Point {
      if part.has(a) and cubes.has(b) and share_a_face(a, b) { part.has(b) }
    }
  }
}

// The cut has at least one cube, and each shares a face with the one before it.
pub spec fn is_row(cubes: SpecSet<Point>, cut: [Point]) -> Bool {
  cut.size > 0
    and every cube in cut { cubes.has(cube) }
    and every i in 1..cut.size { share_a_face(cut[i - 1], cut[i]) }
}

pub spec fn without(cubes: SpecSet<Point>, cut: [Point]) -> SpecSet<Point> {
  opaque

  claim every point: Point {
    result.has(point) == (cubes.has(point) and not cut.has(point))
  }

  cubes.filter(cube => not cut.has(cube))
}

// The point is a cube that the cut leaves, and that shares a face with it.
pub spec fn is_beside(cubes: SpecSet<Point>, cut: [Point], point: Point) -> Bool {
  cubes.has(point) and not cut.has(point) and any cube in cut { share_a_face(cube, point) }
}
